// A save is a seed and its moves, so a seed has to go on meaning the same flood. If one of these
// tests fails, the change would move the ground under saved games.
import codec
import sha256 { Sha256 }
import ./game { replay }
import ./land { Boundary, Line }
import ./move_helpers { story_of, waits }
import ./village { Seed, last_seed }

fn knots(lines: [Line]) -> Text { lines.map(line => "{line.north}/{line.south}").join(" ") }

// All that a seed decides, but for the quarrels. A sign is written as its morning, and its place
// along and across.
fn describe(seed: Seed) -> List<Text> {
  game = replay(seed, waits(11))
  village = game.village
  inland = Boundary.all.map(boundary => village.memory(boundary.inland, boundary.edge))
  riverward = Boundary.all.map(boundary => village.memory(boundary.riverward, boundary.edge))
  facts: List<Text> = [
    "old lines {knots(village.old_lines)}",
    "bank {knots([village.bank])}",
    "liar {village.liar().name}",
    "inland memories {knots(inland)}",
    "riverward memories {knots(riverward)}",
    "shared lines {knots(Boundary.all.map(boundary => village.shared_line(boundary.edge)))}",
  ]

  facts + game.finds().map(find => "{find.specimen.name} {find.morning} {find.along} {find.depth}")
}

// This one is written out, so that a failure shows what kind of thing has changed.
test "the last flood is what it has always been" {
  expect describe(last_seed) == [
    "old lines 0/0 10/8 21/20 31/29 43/42 53/52 67/67",
    "bank 60/59",
    "liar senet",
    "inland memories 13/10 24/21 36/34 45/45 54/53",
    "riverward memories 7/5 18/18 29/28 42/39 51/49",
    "shared lines 9/7 19/17 28/25 38/37 47/45",
    "acacia 1 1 98",
    "hoopoe 3 8 84",
    "scarab 3 7 203",
    "flax 3 3 304",
    "halfa 4 1 209",
    "sedge 4 7 423",
    "snail 5 2 528",
    "poppy 6 9 292",
    "toad 6 2 428",
    "ibis 7 8 522",
    "tamarisk 8 7 670",
  ]
}

test "every flood is what it has always been" {
  set_time_limit(120s)
  var hash = Sha256()
  for seed in 1..=last_seed { hash.add("{seed}: {describe(seed).join(", ")}\n") }
  expect codec.hex(hash.digest())
    == "695af57e0192010d35b71b7c0ee78c33b5ba555ebcc1381d8a2bd930c8ab0e20"
}

test "every flood's quarrels are what they have always been" {
  set_time_limit(120s)
  var hash = Sha256()
  for seed in 1..=last_seed {
    hash.add("{seed}: {Boundary.all.map(boundary => story_of(seed, boundary).name).join(", ")}\n")
  }

  expect codec.hex(hash.digest())
    == "a9f6076bf7af5cd235f521577f35bbd349a8c185ab1d3a3fb2339045028abf1d"
}
