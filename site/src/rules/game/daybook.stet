// The record of what has happened, and the questions that it answers.
part of game

// What came of a move.
pub type Event =
  | dawned
  | heard(Household)
  | confessed(Household)
  | insulted(Household)
  | agreed(Household)
  | declined(Household)
  | measured(Boundary)
  | sounded_river
  | staked(boundary: Boundary, dike: Dike, knot: Int, was_moved: Bool)
  | dug(Story)
  | ruled(Ruling)

pub data Entry { morning: Morning, event: Event }

pub fn Game.has_happened(self, event: Event) -> Bool { @daybook.any(entry => entry.event == event) }

pub fn Game.has_heard(self, household: Household) -> Bool { @has_happened(:heard(household)) }

pub fn Game.has_agreed(self, household: Household) -> Bool { @has_happened(:agreed(household)) }

pub fn Game.has_challenged(self, household: Household) -> Bool {
  @has_happened(:confessed(household)) or @has_happened(:insulted(household))
}

pub fn Game.has_dug(self, boundary: Boundary) -> Bool {
  @daybook.any(entry => entry.event is :dug(story) and story.boundary == boundary)
}

pub fn Game.standing(self, boundary: Boundary) -> Standing { standing_after(@daybook, boundary) }
