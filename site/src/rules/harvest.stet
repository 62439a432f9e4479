// How the soil dries, and what a plot will yield.
import ./game { Game, Morning }
import ./land { Household, beds_between }

const sacks_a_bed = 4

// The soil loses a point a day until it crusts, and five a day after. High ground crusts first.
pub fn moisture(household: Household, morning: Morning) -> Int {
  claim 50 <= result <= 100

  100 - (morning - 1) - 4 * max(0, morning - last_soft_morning(household))
}

pub fn last_soft_morning(household: Household) -> Int { 4 + household.inland_edge }

pub proof fn waiting_always_costs(household: Household, earlier: Morning, later: Morning) {
  claim if earlier < later { moisture(household, earlier) > moisture(household, later) }
}

// A plot is sown when its last stake goes in, and has to be sown again if one of them is moved,
// or if one of its boundaries is dug.
pub fn sown_on(game: Game, household: Household) -> Morning? {
  if not game.survey.has_plot(household) { return none }
  latest = game.daybook.last_where(entry => match entry.event {
    :staked(boundary, _, _, _) => boundary.borders(household)
    :dug(story) => story.boundary.borders(household)
    else => false
  })

  latest?.morning
}

// The moisture that the household's seed went into, or would go into today.
pub fn seedbed(game: Game, household: Household) -> Int {
  moisture(household, sown_on(game, household) else game.morning)
}

// Until a plot is staked, this is a forecast: an even part of the unclaimed ground, sown today.
pub fn sacks(game: Game, household: Household) -> Int {
  claim never panics
  claim if game.is_over and not game.survey.has_plot(household) { result == 0 }
  claim if game.survey.has_plot(household) {
    result == game.survey.beds(household) * 4 * seedbed(game, household) / 100
  }

  if game.is_over and not game.survey.has_plot(household) { return 0 }
  game.survey.likely_beds(household) * sacks_a_bed * seedbed(game, household) / 100
}

pub fn sacks_needed(game: Game, household: Household) -> Int {
  sacks_eaten(game.village.old_beds(household))
}

// A household eats three fifths of what its old field gave in a perfect year.
pub fn sacks_eaten(old_beds: Int) -> Int { old_beds * sacks_a_bed * 3 / 5 }
