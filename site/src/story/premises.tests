// Holds the story's sentences against seasons that are played in any order. A sentence that touches
// on something the player controls has to be listed here, so whoever writes one must say when it's
// true.
import random { Rng }
import ../rules/dice { roll }
import ../rules/ending { ending, loss }
import ../rules/game { Entry, Game, Move }
import ../rules/land { Boundary, Dike, Household }
import ../rules/plays { stakes, waits }
import ./epilogue { farewell, fate, tale }
import ./families { family }
import ./narration { remark, speeches }
import ./specimens { field_note }

const topics = [
  " sow", " seed", " tree", " stake", " lines", " told", " said", " lied", " proof", " prove",
  " look",
]

// These are true however the game goes.
const timeless = [
  "taken every stake with it",
  "The next village has finished sowing",
  "Any field that lacks a stake",
  "Wherever you put your stakes",
  "they dribbled seed where they stood",
  "Thirty years of small malice",
  "never once looked toward the river",
  "things will seed there",
  "had told no lies at all",
  "Whatever was sown beside it",
  "has told the bees",
  "not one tree on the bank",
  "unless your stakes say so",
]

// The rest, each with whether it's true of the game just now.
fn premises(game: Game) -> List<(Str, Bool)> {
  (village, survey) = (game.village, game.survey)
  [
    ("there is a tree standing in it", game.knows_of_loss()),
    ("you walked into a tree", game.has_happened(:sounded_river)),
    ("The mud has said all", game.finds().size == 11),
    ("You staked the", game.daybook.last()?.event is some(:staked(_, _, _, false))),
    ("You moved the", game.daybook.last()?.event is some(:staked(_, _, _, true))),
    ("Every stake stands within a knot", drifts(game, Boundary.all).all(knots => knots.abs() <= 1)),
    ("not quite the old ones", drifts(game, Boundary.all).any(knots => knots != 0)),
    ("your stakes strayed the same way", drifts(game, [village.lie]).all(knots => knots >= 2)),
    ("walked the river's bite uphill", loss(village, survey, :merit) < village.lost_beds()),
    ("a good deal more", Household.all.any(who => loss(village, survey, who) <= -5)),
  ]
}

// How many knots toward the river each of these boundaries' stakes is from its old line.
fn drifts(game: Game, boundaries: [Boundary]) -> List<Int> {
  boundaries.flat_map(boundary => Dike.all.filter_map(dike => {
    (try game.survey.stake(boundary, dike)) - game.village.old_lines[boundary.edge].at(dike)
  }))
}

// Stakes near the old lines or the shared ones, and some of the other moves, in any order. One
// player in three stakes before doing anything else.
fn any_moves(edit rng: Rng, game: Game) -> List<Move> {
  var others = waits(4) + [Move.work(:sound_river)]
  for _ in 0..2 {
    others += Boundary.all.map(boundary => Move.work(:measure(boundary)))
    for who in Household.all {
      others += [:work(:hear(who)), :work(:challenge(who)), :work(:ask_to_share(who))]
    }
  }

  rng.shuffle(edit others)
  others.truncate(rng.below(others.size))

  var moves = List<Move>()
  (is_sharing, slip) = (rng.below(2) == 0, rng.below(4))
  for boundary in Boundary.all[..] + [game.village.lie] {
    aim = if is_sharing {
      game.village.shared_line(boundary.edge)
    } else {
      game.village.old_lines[boundary.edge]
    }

    (north, south) = (roll(edit rng, -slip, slip), roll(edit rng, -slip, slip))
    moves += stakes(boundary, aim.north + north, aim.south + south)
  }

  moves += others
  if rng.below(3) > 0 { rng.shuffle(edit moves) }
  moves
}

fn written(game: Game, entry: Entry) -> Text {
  "{speeches(entry.event).map(said => said.words).join(" ")} {remark(game, entry)}"
}

// The daybook's newest entry or else the ending, and whatever can be read at any time.
fn passages(game: Game) -> List<Text> {
  var texts = game.finds().map(find => field_note(find.specimen))
  texts += Household.all.map(who => family(who).about)
  if not game.is_over {
    return texts + [written(game, game.daybook[game.daybook.size - 1])]
  }

  texts += Household.all.map(who => fate(game, who))
  texts + [tale(game, ending(game.village, game.survey)), farewell(game)]
}

type Reading { untrue: Set<Text> = Set(), unlisted: Set<Text> = Set(), met: Set<Text> = Set() }

fn Reading.look_over(edit self, game: Game) {
  listed = premises(game) + timeless.map(phrase => (phrase, true))
  for passage in passages(game) {
    for sentence in passage.split('.') {
      found = listed.filter(((phrase, _)) => sentence.contains(phrase))
      if found.is_empty() and topics.any(topic => sentence.contains(topic)) {
        @unlisted.add(sentence)
      }

      for (phrase, is_true) in found {
        @met.add(phrase)
        if not is_true { @untrue.add(phrase) }
      }
    }
  }
}

test "what's said is true when it's said, and the daybook keeps it unchanged" {
  set_time_limit(120s)
  var reading = Reading {}
  for seed in 1..=1500 {
    var rng = random.new(seed), game = Game(seed), daybook = List<Text>()
    var moves = any_moves(edit rng, game).reversed()
    while not game.is_over {
      if game.daybook.get(daybook.size) is some(entry) {
        daybook.push(written(game, entry))
        reading.look_over(game)
      }

      game.play(if game.tasks_left == 0 { :wait } else { moves.pop() else :wait })
    }

    reading.look_over(game)
    expect game.daybook.map(entry => written(game, entry)) == daybook
  }

  expect reading.unlisted == Set<Text>()
  expect reading.untrue == Set<Text>()

  // The seasons reach every phrase, and none has outlived its sentence.
  phrases = premises(Game(1)).map(premise => premise.0) + timeless
  expect phrases.filter(phrase => not reading.met.has(phrase)) == []
}
