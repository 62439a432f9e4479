// What each household believes of its old field, and so what it expects of the new one.
import ./game { Game }
import ./land { Dike, Edge, Household, Line, beds_between, farthest_bank }

// A household expects what it remembers, less what has been disproved and what it has given up.
pub fn expected_beds(game: Game, household: Household) -> Int {
  given_up = if game.has_agreed(household) { game.village.share_of_loss(household) } else { 0 }
  believed_beds(game, household) - given_up
}

// The size of its old field, as a household now tells it.
pub fn believed_beds(game: Game, household: Household) -> Int {
  inland = believed_line(game, household, household.inland_edge)
  riverward = believed_line(game, household, household.river_edge)
  beds_between(inland, riverward)
}

fn believed_line(game: Game, household: Household, edge: Edge) -> Line {
  claim every dike: Dike { 0 <= result.at(dike) <= farthest_bank }

  is_proved =
    household.boundaries().any(boundary => boundary.edge == edge and game.is_proved(boundary))
  is_confessed = edge == household.river_edge and game.has_happened(:confessed(household))
  if is_proved or is_confessed { return game.village.old_lines[edge] }
  game.village.memory(household, edge)
}
