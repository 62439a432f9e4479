// Holding what people say against what has been measured.
import ./game { Game }
import ./land { Boundary, Household }

// The most that a household's memory misses a measured sign by, in tenths of a knot. It's none
// until the player has both the memory and a measurement.
pub fn memory_error(game: Game, household: Household, boundary: Boundary) -> Int? {
  if not game.has_heard(household) { return none }
  memory = game.village.memory(household, boundary.edge)
  measured = game.finds_on(boundary).filter(find => game.is_measured(find))
  measured.map(find => (memory.depth(find.along) - find.depth).abs()).max()
}
