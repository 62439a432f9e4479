// Helpers that make lists of moves, to replay or to save. There are no tests here.
// ../page_helpers.tests has those that play on the page. Most tests play flood 1, whose truth is:
//
//   edge        hedge  path   flax   ditch  channel  bank   old bank
//   north       10     21     32     42     56       64     74
//   south       9      20     29     43     54       62     70
//   signs on    1, 4   3, 4   3, 6   5, 6   5, 8            8
//   at fault    Ipuy   Nakht  Senet  Kawit  Merit
//
// In flood 101, the other neighbor is at fault in every quarrel.
import ./game { Move, replay }
import ./land { Boundary, Household }
import ./quarrel { Story }
import ./village { Seed }

pub const old_knots = [(10, 9), (21, 20), (32, 29), (42, 43), (56, 54)]

// These divide the loss, and feed all six.
pub const feeding_knots = [(8, 8), (18, 17), (27, 25), (36, 38), (48, 47)]

pub fn waits(mornings: Size) -> List<Move> { List.filled(mornings, Move.wait) }

pub fn stakes(boundary: Boundary, north: Int, south: Int) -> List<Move> {
  [:work(:stake(boundary, :north, north)), :work(:stake(boundary, :south, south))]
}

pub fn every_stake(knots: [(Int, Int)]) -> List<Move> {
  var moves = List<Move>()
  for index, (north, south) in knots { moves += stakes(Boundary.all[index], north, south) }
  moves
}

// Stakes one line each morning, from the desert down.
pub fn line_a_day(knots: [(Int, Int)]) -> List<Move> {
  var moves = List<Move>()
  for index, (north, south) in knots {
    moves += stakes(Boundary.all[index], north, south) + waits(1)
  }

  moves
}

pub fn hearings(households: [Household]) -> List<Move> {
  households.map(who => Move.work(:hear(who)))
}

pub fn measurings(boundaries: [Boundary]) -> List<Move> {
  boundaries.map(boundary => Move.work(:measure(boundary)))
}

// A quarrel's true story, found out as a player could: by ruling on it in another game.
pub fn story_of(seed: Seed, boundary: Boundary) -> Story {
  game = replay(seed, hearings(boundary.neighbors()) + [:work(:rule(boundary, :inland))])
  some(:ruled(made)) = game.daybook.last()?.event else panic("the ruling was refused")
  made.story
}

// A right or a wrong ruling in flood 1.
pub fn ruling(boundary: Boundary, is_right: Bool = true) -> Move {
  at_fault = story_of(1, boundary).at_fault
  :work(:rule(boundary, if is_right { at_fault } else { at_fault.other() }))
}

// Waits for every sign, and then proves and digs every line. It ends on the eleventh morning.
pub fn every_dig() -> List<Move> {
  work =
    Boundary.all.flat_map(boundary => [Move.work(:measure(boundary)), Move.work(:dig(boundary))])
  waits(8) + four_a_morning(work)
}

pub fn four_a_morning(work: [Move]) -> List<Move> {
  var moves = List<Move>()
  for index, move in work {
    if index > 0 and index % 4 == 0 { moves.push(:wait) }
    moves.push(move)
  }

  moves
}

// Drives the stakes and then hears everyone, at four tasks a morning.
pub fn stake_and_hear(knots: [(Int, Int)]) -> List<Move> {
  four_a_morning(every_stake(knots) + hearings(Household.all))
}

// The same, and then makes the rulings.
pub fn stake_and_rule(
  knots: [(Int, Int)],
  rightly: [Boundary],
  wrongly: [Boundary] = [],
) -> List<Move> {
  work = every_stake(knots) + hearings(Household.all) + rightly.map(boundary => ruling(boundary))
  four_a_morning(work + wrongly.map(boundary => ruling(boundary, is_right: false)))
}

// Drives the stakes, hears everyone and proves every line, so that all six needs are known. That
// leaves three tasks on the ninth morning.
pub fn stake_and_prove(knots: [(Int, Int)]) -> List<Move> {
  moves = stake_and_hear(knots)
  proofs = four_a_morning(measurings(Boundary.all))
  moves + waits(7 - moves.count(move => move == :wait)) + proofs
}
