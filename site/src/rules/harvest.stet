// How the soil dries, and what a plot will yield.
import ./game { Game, Morning }
import ./land { Household }

const sacks_a_bed = 4

// The soil loses a point a day until it crusts, and five a day after. High ground crusts first.
pub fn moisture(household: Household, morning: Morning) -> Int {
  claim 50 <= result <= 100

  100 - (morning - 1) - 4 * max(0, morning - last_soft_morning(household))
}

pub fn last_soft_morning(household: Household) -> Int { 4 + household.inland_edge }

pub proof fn waiting_always_costs(household: Household, earlier: Morning, later: Morning) {
  claim if earlier < later { moisture(household, earlier) > moisture(household, later) }
}

// A plot is sown when its last stake goes in, and has to be sown again if one of them is moved,
// or if one of its boundaries is dug.
pub fn sown_on(game: Game, household: Household) -> Morning? {
  if not game.survey.has_plot(household) { return none }
  latest = game.daybook.last_where(entry => match entry.event {
    :staked(boundary, _, _, _) => boundary.borders(household)
    :dug(story) => story.boundary.borders(household)
    else => false
  })

  latest?.morning
}

// The moisture that the household's seed went into, or would go into today.
pub fn seedbed(game: Game, household: Household) -> Int {
  moisture(household, sown_on(game, household) else game.morning)
}

// What a household will bring in, if the season ends as things stand.
pub fn sacks_grown(game: Game, household: Household) -> Int {
  claim never panics
  claim if game.survey.has_plot(household) {
    result == game.survey.beds(household) * 4 * seedbed(game, household) / 100
  } else {
    result == 0
  }

  sacks_from(game.survey.beds(household), seedbed(game, household))
}

// The same, supposing that a household with no plot gets an even part of the unclaimed ground, and
// sows it today.
pub fn sacks_forecast(game: Game, household: Household) -> Int {
  claim never panics
  claim if game.survey.has_plot(household) { result == sacks_grown(game, household) }

  sacks_from(game.survey.likely_beds(household), seedbed(game, household))
}

fn sacks_from(beds: Int, damp: Int) -> Int { beds * sacks_a_bed * damp / 100 }

pub fn sacks_needed(game: Game, household: Household) -> Int {
  sacks_eaten(game.village.old_beds(household))
}

// A household eats three fifths of what its old field gave in a perfect year.
pub fn sacks_eaten(old_beds: Int) -> Int { old_beds * sacks_a_bed * 3 / 5 }
