// Holds the story's sentences against seasons that are played in any order. A sentence that touches
// on something the player controls has to be listed here, so whoever writes one must say when it's
// true.
import random { Rng }
import ../rules/dice { roll }
import ../rules/ending { ending, loss }
import ../rules/game { Game, Move }
import ../rules/giving { gifts }
import ../rules/harvest { sacks_grown, sacks_needed }
import ../rules/land { Boundary, Dike, Household, Side }
import ../rules/move_helpers { measurings, stakes, story_of, waits }
import ../rules/shelf { plates }
import ./captions { caption }
import ./epilogue { aftermath, farewell, fate, tale }
import ./families { family_after }
import ./narration { remark, speeches }
import ./quarrels { gossip }

const topics = [
  " sow", " seed", " tree", " stake", " lines", " told", " said", " lied", " proof", " prove",
  " look", " spoken", " speaking", " forgiven", " peace", " embittered", " paid", " pays", " owed",
  " enough",
]

// These are true however the game goes.
const timeless = [
  "taken every stake with it",
  "The next village has finished sowing",
  "Any field that lacks a stake",
  "Wherever you put your stakes",
  "they dribbled seed where they stood",
  "Thirty years of small malice",
  "never once looked toward the river",
  "things will seed there",
  "had told no lies at all",
  "Whatever was sown beside it",
  "has told the bees",
  "not one tree on the bank",
  "unless your stakes say so",
  "paid well over a fair share",
  "a bad enough night",
]

// The rest, each with whether it's true of the game just now.
fn premises(game: Game) -> List<(Str, Bool)> {
  premises_of_land(game) + premises_of_quarrels(game) + premises_of_harvest(game)
}

fn premises_of_land(game: Game) -> List<(Str, Bool)> {
  (village, survey) = (game.village, game.survey)
  [
    ("there is a tree standing in it", game.knows_of_loss()),
    ("you walked into a tree", game.has_happened(:sounded_river)),
    ("The mud has said all", game.finds().size == 11),
    ("You staked the", game.daybook.last()?.event is some(:staked(_, _, _, false))),
    ("You moved the", game.daybook.last()?.event is some(:staked(_, _, _, true))),
    ("Every stake stands within a knot", drifts(game, Boundary.all).all(knots => knots.abs() <= 1)),
    ("not quite the old ones", drifts(game, Boundary.all).any(knots => knots != 0)),
    ("your stakes strayed the same way", drifts(game, [village.lie]).all(knots => knots >= 2)),
    ("walked the river's bite uphill", loss(village, survey, :merit) < village.lost_beds()),
    ("a good deal more", Household.all.any(who => loss(village, survey, who) <= -5)),
  ]
}

fn premises_of_quarrels(game: Game) -> List<(Str, Bool)> {
  [hedge, path, flax, ditch, channel] =
    Boundary.all.map(boundary => game.standing(boundary)) else panic("there are five")
  latest = if game.daybook.last()?.event is some(:ruled(ruling)) {
    game.standing(ruling.story.boundary)
  } else {
    :open
  }

  [
    ("has not forgiven", hedge != :at_peace),
    ("on good terms with Nakht", hedge == :at_peace),
    ("go on staring", hedge == :open),
    ("past her linen every day", path != :at_peace),
    ("a quiet year", path != :at_peace),
    ("come out and talk", path == :at_peace),
    ("rehearsing a second proposal", path != :embittered),
    ("asks after it by name", flax != :at_peace),
    ("I never saw a copper", flax != :at_peace),
    ("given enough on credit", flax != :at_peace),
    ("shroud to rest", flax == :at_peace),
    ("believes that Kawit opens", ditch != :at_peace),
    ("sleeps indoors", ditch == :at_peace),
    ("has not spoken", channel != :at_peace),
    ("Not for her", channel != :at_peace),
    ("That woman has had enough", channel != :at_peace),
    ("are speaking again", channel == :at_peace),
    ("For Merit, then", channel == :at_peace),
    ("I wish Merit well", channel == :at_peace),
    ("and is at peace with", latest == :at_peace),
    ("are embittered", latest == :embittered),
    ("arked as paid", story_of(game.seed, :flax) == :purse),
    ("Userhat has paid", story_of(game.seed, :flax) == :purse and flax == :at_peace),
    ("Senet was never paid", story_of(game.seed, :flax) == :purse and flax == :embittered),
  ]
}

fn premises_of_harvest(game: Game) -> List<(Str, Bool)> {
  (merit, senet) = (surplus(game, :merit), surplus(game, :senet))
  [
    ("brings in enough", merit.0 >= 0),
    ("is fed from another's bin", merit.0 < 0 and merit.1 >= 0),
    ("sells the ferry", merit.1 < 0),
    ("she had help with it", merit.1 > merit.0),
    ("has just enough left", merit.0 > 0 and merit.1 == 0),
    ("has enough put by", senet.1 > 0 or senet.0 == 0),
    ("counts out exactly enough", senet.0 > 0 and senet.1 == 0),
    ("has enough, thanks to a gift", senet.0 < 0 and senet.1 >= 0),
  ]
}

// The sacks that a household has above its need, before the giving and after.
fn surplus(game: Game, who: Household) -> (Int, Int) {
  grown = sacks_grown(game, who) - sacks_needed(game, who)
  got = gifts(game).filter(gift => gift.taker == who).sum(gift => gift.sacks)
  (grown, grown + got - gifts(game).filter(gift => gift.giver == who).sum(gift => gift.sacks))
}

// How many knots toward the river each of these boundaries' stakes is from its old line.
fn drifts(game: Game, boundaries: [Boundary]) -> List<Int> {
  boundaries.flat_map(boundary => Dike.all.filter_map(dike => {
    (try game.survey.stake(boundary, dike)) - game.village.old_lines[boundary.edge].at(dike)
  }))
}

// Stakes near the old lines or the shared ones, and some of the other moves, in any order. One
// player in three stakes before doing anything else.
fn any_moves(edit rng: Rng, game: Game) -> List<Move> {
  var others = waits(4) + [Move.work(:sound_river)]
  for _ in 0..2 {
    others += measurings(Boundary.all)
    for boundary in Boundary.all {
      others += [:work(:dig(boundary)), :work(:rule(boundary, Side.all[rng.below(2)]))]
    }

    for who in Household.all {
      others += [:work(:hear(who)), :work(:challenge(who)), :work(:ask_to_share(who))]
    }
  }

  rng.shuffle(edit others)
  others.truncate(rng.below(others.size))

  var moves = List<Move>()
  (is_sharing, slip) = (rng.below(2) == 0, rng.below(4))
  for boundary in Boundary.all[..] + [game.village.lie] {
    aim = if is_sharing {
      game.village.shared_line(boundary.edge)
    } else {
      game.village.old_lines[boundary.edge]
    }

    (north, south) = (roll(edit rng, -slip, slip), roll(edit rng, -slip, slip))
    moves += stakes(boundary, aim.north + north, aim.south + south)
  }

  moves += others
  if rng.below(3) > 0 { rng.shuffle(edit moves) }
  moves
}

fn written(game: Game, index: Int) -> Text {
  "{speeches(game, index).map(said => said.words).join(" ")} {remark(game, game.daybook[index])}"
}

// The daybook's newest entry or else the ending, and whatever can be read at any time.
fn passages(game: Game) -> List<Text> {
  var texts = plates(game).map(plate => caption(plate).note)
  texts += Household.all.map(who => family_after(game.daybook, who).about)
  texts += Boundary.all.map(boundary => gossip(boundary).about)
  if not game.is_over { return texts + [written(game, game.daybook.size - 1)] }

  texts += Household.all.map(who => fate(game, who))
  texts += Boundary.all.map(boundary => aftermath(game, boundary))
  texts + [tale(game, ending(game.village, game.survey)), farewell(game)]
}

type Reading { untrue: Set<Text> = Set(), unlisted: Set<Text> = Set(), met: Set<Text> = Set() }

fn Reading.look_over(edit self, game: Game) {
  listed = premises(game) + timeless.map(phrase => (phrase, true))
  for passage in passages(game) {
    for sentence in passage.split('.') {
      found = listed.filter(((phrase, _)) => sentence.contains(phrase))
      if found.is_empty() and topics.any(topic => sentence.contains(topic)) {
        @unlisted.add(sentence)
      }

      for (phrase, is_true) in found {
        @met.add(phrase)
        if not is_true { @untrue.add(phrase) }
      }
    }
  }
}

test "what's said is true when it's said, and the daybook keeps it unchanged" {
  set_time_limit(300s)
  var reading = Reading {}
  for seed in 1..=1500 {
    var rng = random.new(seed), game = Game(seed), daybook = List<Text>()
    var moves = any_moves(edit rng, game).reversed()
    while not game.is_over {
      if game.daybook.size > daybook.size {
        daybook.push(written(game, daybook.size))
        reading.look_over(game)
      }

      game.play(if game.tasks_left == 0 { :wait } else { moves.pop() else :wait })
    }

    reading.look_over(game)
    expect List.filled_by(game.daybook.size, index => written(game, index)) == daybook
  }

  expect reading.unlisted == Set<Text>()
  expect reading.untrue == Set<Text>()

  // The seasons reach every phrase, and none has outlived its sentence.
  phrases = premises(Game(1)).map(premise => premise.0) + timeless
  expect phrases.filter(phrase => not reading.met.has(phrase)) == []
}
