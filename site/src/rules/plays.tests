// Moves for tests to build games from. Most tests play flood 1, whose truth is this:
//
//   edge        hedge  path   flax   ditch  channel  bank   old bank
//   north       10     21     32     42     56       64     74
//   south       9      20     29     43     54       62     70
//   signs on    1, 4   3, 4   3, 6   5, 6   5, 8            8
import ./game { Move }
import ./land { Boundary }

pub const old_knots = [(10, 9), (21, 20), (32, 29), (42, 43), (56, 54)]

pub fn waits(mornings: Size) -> List<Move> { List.filled(mornings, Move.wait) }

pub fn stakes(boundary: Boundary, north: Int, south: Int) -> List<Move> {
  [:work(:stake(boundary, :north, north)), :work(:stake(boundary, :south, south))]
}

// Stakes one line each morning, from the desert down.
pub fn line_a_day(knots: [(Int, Int)]) -> List<Move> {
  var moves = List<Move>()
  for index, (north, south) in knots {
    moves += stakes(Boundary.all[index], north, south) + waits(1)
  }

  moves
}
