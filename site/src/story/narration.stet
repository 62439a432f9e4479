// Nebet's daybook. She painted birds on tomb walls for thirty years, and prefers them moving.
import ../rules/game { Entry, Game, Morning, last_morning }
import ../rules/land { Boundary, Household }
import ../rules/quarrel { Ruling }
import ./families { family, family_after }
import ./quarrels { gossip, telling }
import ./relics
import ./specimens { label }
import ./units { beds, distance }

const dawns: [Text; last_morning] = [
  "The water has gone, and taken every stake with it. I am Nebet. You carry the rope, and I draw"
    + " what comes up. Go and hear what these people remember, and then we shall ask the mud.",
  "Mist, and the whole plain shining like a wet hippopotamus. Five households have sent us"
    + " breakfast. Merit has none to send.",
  "A child can cross the high ground now without losing a sandal. Ipuy has been out twice to feel"
    + " the soil.",
  "North wind. This is the last soft morning on Ipuy's field. After it the crust comes down the"
    + " slope, a field a day.",
  "The first cracks, up by the desert. I have found one or two in people's tempers as well.",
  "Half our mornings are nearly gone. Merit was at the water's edge before dawn, and did not"
    + " turn around when I greeted her.",
  "Cranes going over, very high. They have no boundaries, and quarrel all the same.",
  "The river fell a full cubit in the night. The next village has finished sowing, and has come to"
    + " watch.",
  "The high ground rings underfoot. Even the riverside has only today before it crusts.",
  "My ink dries on the brush. The mud has said all that it will without a spade, and the rest is"
    + " up to you.",
  "Nobody sent breakfast.",
  "The scribe's boat is in sight. Any field that lacks a stake tonight will grow nothing this"
    + " year.",
]

// Something that a household said to the surveyor.
pub data Speech { speaker: Household, words: Text }

// What was said in one of the daybook's entries, as things stood at the time.
pub fn speeches(game: Game, index: Int) -> List<Speech> {
  earlier = game.daybook[..index]
  match game.daybook[index].event {
    :heard(speaker) => [Speech { speaker, words: family_after(earlier, speaker).testimony }]
    :confessed(speaker) => [Speech { speaker, words: family_after(earlier, speaker).confession }]
    :insulted(speaker) => [Speech { speaker, words: family_after(earlier, speaker).outrage }]
    :agreed(speaker) => [Speech { speaker, words: family_after(earlier, speaker).consent }]
    :declined(speaker) => [Speech { speaker, words: family_after(earlier, speaker).refusal }]
    :ruled(ruling) => answers_to_ruling(ruling)
    else => []
  }
}

pub fn answers_to_ruling(ruling: Ruling) -> List<Speech> {
  told = telling(ruling.story)
  (loser, winner) = (ruling.loser(), ruling.winner())
  if ruling.is_right() {
    [Speech { speaker: loser, words: told.apology }, Speech { speaker: winner, words: told.pardon }]
  } else {
    [
      Speech { speaker: loser, words: told.protest },
      Speech { speaker: winner, words: told.triumph },
    ]
  }
}

pub fn remark(game: Game, entry: Entry) -> Text {
  match entry.event {
    :dawned => dawn(game, entry.morning)
    :heard(who) => family(who).aside
    :confessed(who) => "So it was {who.title}. I have never yet dug up a lie without finding"
      + " something alive at the root of it."
    :insulted(who) =>
      "{who.title} was not lying, only remembering. I studied a beetle until it was over."
    :agreed(who) => "{who.title} will accept {beds(game.village.share_of_loss(who))} less. It's"
      + " only words unless your stakes say so."
    :declined(who) => "{who.title} says no. People refuse when they don't trust the rope, or when"
      + " they have something to hide from it."
    :measured(boundary) => measuring(game, boundary, entry.morning)
    :sounded_river => "You waded out with the rope until you walked into a tree. {the_loss(game)}"
    :staked(boundary, dike, knot, false) => "You staked the {boundary.title} at knot {knot} of the"
      + " {dike.name} dike. {boundary.inland.title} and {boundary.riverward.title} both came to"
      + " see that it was upright."
    :staked(boundary, dike, knot, true) => "You moved the {boundary.title}'s {dike.name} stake to"
      + " knot {knot}. Whatever was sown beside it must be sown again. The sparrows live in hope."
    :dug(story) => "You dug along the {story.boundary.title}. Whatever was sown beside it must be"
      + " sown again. I have drawn what came up: {relics.label(story).name}."
    :ruled(ruling) => judging(ruling)
  }
}

fn dawn(game: Game, morning: Morning) -> Text {
  fresh = game.finds().filter(find => find.morning == morning and not game.was_waded_to(find))
  opening: Text = if fresh.any(find => find.specimen == :tamarisk) {
    "The water has dropped, and there is a tree standing in it. {the_loss(game)}"
  } else {
    dawns[morning - 1]
  }

  signs = fresh.filter(find => find.specimen != :tamarisk)
  if signs.is_empty() { return opening }
  "{opening} New today: {signs.map(find => label(find.specimen).name).join(", ")}."
}

fn the_loss(game: Game) -> Text {
  "It marks the old bank. The river has taken {game.village.lost_beds()} beds, all of them"
    + " Merit's. Wherever you put your stakes, someone honest must get less."
}

fn measuring(game: Game, boundary: Boundary, morning: Morning) -> Text {
  if game.finds_on(boundary).filter(find => find.morning <= morning) is [only] {
    return "{label(only.specimen).name}: {distance(only)} from the desert. One point will test a"
      + " memory, but it takes two to fix a line."
  }

  line = game.village.old_lines[boundary.edge]
  "Two signs, and the rope drawn tight over both. The {boundary.title} ran from knot {line.north}"
    + " to knot {line.south}. {boundary.inland.title} and {boundary.riverward.title} saw it done,"
    + " and will go by it, whatever they prefer to remember."
}

fn judging(ruling: Ruling) -> Text {
  (loser, winner) = (ruling.loser().title, ruling.winner().title)
  upshot: Text = if ruling.is_right() {
    "{loser} owned up, and is at peace with {winner}. I wish that I knew how to draw it."
  } else {
    "You were wrong, and {loser} and {winner} are embittered. I took an interest in the horizon."
  }

  "You ruled against {loser} over {gossip(ruling.story.boundary).name}. {upshot}"
}
