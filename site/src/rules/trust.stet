// What each household thinks of the surveyor.
import ./belief { expected_beds }
import ./game { Game }
import ./land { Boundary, Household }
import ./quarrel { ruling_in }

// A household with this much trust will give up land when it's asked to.
pub const willing_trust = 60

pub table Cause | label: Str {
  office        | "You carry the rope"
  hearing       | "You listened"
  proof         | "You proved their old lines"
  exposure      | "You exposed their lie"
  vindication   | "You caught the lie against them"
  insult        | "You wrongly called them a liar"
  support       | "You ruled for them"
  rebuke        | "You made them own up"
  injustice     | "You wrongly ruled against them"
  upheaval      | "You pulled up their stakes"
  plot          | "The size of their plot"
  neglect       | "You left them no plot"
}

pub data Reason { key cause: Cause, points: Int }

pub fn trust(game: Game, household: Household) -> Int {
  claim 0 <= result <= 100
  claim never panics

  reasons(game, household).sum(reason => reason.points).clamp(0, 100)
}

pub fn reasons(game: Game, household: Household) -> List<Reason> {
  claim result.size <= Cause.all.size
  claim every reason in result { -2 * game.daybook.size - 50 <= reason.points <= 45 }

  all = Cause.all.map(cause => Reason { cause, points: points(game, household, cause) })
  all.filter(reason => reason.points != 0)
}

fn points(game: Game, household: Household, cause: Cause) -> Int {
  claim -2 * game.daybook.size - 50 <= result <= 45

  lie = game.village.lie
  match cause {
    :office => 45
    :hearing if game.has_heard(household) => 10
    :proof => 5 * household.boundaries().count(boundary => game.is_proved(boundary))
    :exposure if game.has_happened(:confessed(household)) => -10
    :vindication if household == lie.riverward and game.has_happened(:confessed(lie.inland)) => 10
    :insult if game.has_happened(:insulted(household)) => -25
    :support => 10 * rulings(game, household, cause)
    :rebuke => -15 * rulings(game, household, cause)
    :injustice => -25 * rulings(game, household, cause)
    :upheaval => -2 * stakes_moved(game, household)
    :plot if game.survey.has_plot(household) => {
      surplus = game.survey.beds(household) - expected_beds(game, household)
      (15 + 5 * surplus).clamp(-40, 25)
    }
    :neglect if game.is_over and not game.survey.has_plot(household) => -45
    else => 0
  }
}

// How many of a household's quarrels have given it this cause.
fn rulings(game: Game, household: Household, cause: Cause) -> Int {
  household.boundaries().count(boundary => ruling_as_felt(game, boundary, household) == cause)
}

fn ruling_as_felt(game: Game, boundary: Boundary, neighbor: Household) -> Cause? {
  ruling = try ruling_in(game.daybook, boundary)
  if neighbor == ruling.winner() { return :support }
  if ruling.is_right() { :rebuke } else { :injustice }
}

fn stakes_moved(game: Game, household: Household) -> Int {
  game.daybook.count(
    entry => entry.event is :staked(boundary, _, _, true) and boundary.borders(household)
  )
}

// Merit only gains by sharing. A liar won't hear of it until caught, and then can hardly refuse.
pub fn will_share(game: Game, household: Household) -> Bool {
  if household == game.village.liar() { return game.has_happened(:confessed(household)) }
  household == :merit or trust(game, household) >= willing_trust
}
