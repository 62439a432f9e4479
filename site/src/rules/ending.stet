// How the story ends. It sees only the truth and the stakes, so nothing else can sway it.
import ./land { Boundary, Dike, Household }
import ./survey { Survey }
import ./village { Village }

// A gain of this many beds is too large to be a slip of the rope.
const windfall = 5

// A household may bear this many beds beyond its share before the loss stops counting as shared.
const tolerable_burden = 3

pub type Ending =
  | unsown
  | old_lines
  | lie_rewarded(Household)
  | favorite(Household)
  | shared
  | liar_pays(Household)
  | widow_pays
  | scapegoat(Household)

// The beds that a household has lost since last year. It's negative if they've gained.
pub fn loss(village: Village, survey: Survey, household: Household) -> Int {
  village.old_beds(household) - survey.beds(household)
}

fn burden(village: Village, survey: Survey, household: Household) -> Int {
  loss(village, survey, household) - village.share_of_loss(household)
}

pub fn ending(village: Village, survey: Survey) -> Ending {
  claim (result == :unsown) == not survey.is_complete()
  claim never panics

  // What each ending says of the stakes is so.
  spec is_all_as_it_was = every boundary: Boundary {
    every dike: Dike {
      survey.stake(boundary, dike) is some(knot)
        and -1 <= knot - village.old_lines[boundary.edge].at(dike) <= 1
    }
  }

  // Both stakes of the line that was lied about have left the truth, on the side of the lie.
  spec follows_the_story = every dike: Dike {
    truth = village.old_lines[village.lie.edge].at(dike)
    story = village.memory(village.liar(), village.lie.edge).at(dike)
    survey.stake(village.lie, dike) is some(knot) and knot > truth + 1 and story > truth + 1
  }

  claim (result == :old_lines) == is_all_as_it_was
  claim if result is :lie_rewarded(who) | :favorite(who) {
    survey.beds(who) >= village.old_beds(who) + 5
      and (who == village.liar() and follows_the_story) == (result is :lie_rewarded(_))
  }

  claim if result == :shared {
    every who: Household {
      survey.beds(who) >= village.old_beds(who) - village.share_of_loss(who) - 3
    }
  }

  claim if result is :liar_pays(who) | :scapegoat(who) {
    burden(village, survey, who) > 3 and (who == village.liar()) == (result is :liar_pays(_))
  }

  claim if result == :widow_pays { burden(village, survey, :merit) > 3 }

  if not survey.is_complete() { return :unsown }
  if Boundary.all.all(boundary => is_restored(village, survey, boundary)) { return :old_lines }

  luckiest = Household.all.min_by(who => loss(village, survey, who)) else panic("there are six")
  if loss(village, survey, luckiest) <= -windfall {
    is_by_lying = luckiest == village.liar() and is_lie_staked(village, survey)
    return if is_by_lying { :lie_rewarded(luckiest) } else { :favorite(luckiest) }
  }

  bearer = Household.all.max_by(who => burden(village, survey, who)) else panic("there are six")
  if burden(village, survey, bearer) <= tolerable_burden { return :shared }
  if bearer == village.liar() { return :liar_pays(bearer) }
  if bearer == :merit { :widow_pays } else { :scapegoat(bearer) }
}

// Whether both stakes are within a knot of where the old ones stood.
fn is_restored(village: Village, survey: Survey, boundary: Boundary) -> Bool {
  staked = survey.line(boundary.edge) else return false
  truth = village.old_lines[boundary.edge]
  (staked.north - truth.north).abs() <= 1 and (staked.south - truth.south).abs() <= 1
}

// Whether both stakes are more than a knot out toward the lie. They needn't go all the way, since
// the river may leave room for only two knots of a lie about the old channel.
fn is_lie_staked(village: Village, survey: Survey) -> Bool {
  staked = survey.line(village.lie.edge) else return false
  truth = village.old_lines[village.lie.edge]
  staked.north - truth.north > 1 and staked.south - truth.south > 1
}

// The households that told no lie, and have less than they had.
pub fn honest_losers(village: Village, survey: Survey) -> List<Household> {
  claim every who: Household {
    result.has(who) == (who != village.liar() and survey.beds(who) < village.old_beds(who))
  }

  // Wherever the stakes go, someone honest must get less.
  claim if survey.bank() == village.bank { not result.is_empty() }
  claim never panics

  Household.all.filter(who => who != village.liar() and loss(village, survey, who) > 0)
}
