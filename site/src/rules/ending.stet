// How the story ends. It sees only the truth and the stakes, so nothing else can sway it.
import ./ending_terms { gain, is_all_as_it_was, is_believed, is_earned, is_spread }
import ./land { Boundary, Household }
import ./survey { Survey }
import ./village { Village, shares_make_up_the_loss }

// A gain of this many beds is too large to be a slip of the rope.
pub const windfall = 5

// A household may bear this many beds beyond its share before the loss stops counting as shared.
const tolerable_burden = 3

pub type Ending =
  | unsown
  | old_lines
  | lie_rewarded(Household)
  | favorite(Household)
  | shared
  | liar_pays(Household)
  | widow_pays
  | scapegoat(Household)

// The beds that a household has lost since last year. It's negative if they've gained.
pub fn loss(village: Village, survey: Survey, household: Household) -> Int {
  claim if survey.has_plot(household) { result == -gain(village, survey, household) }

  village.old_beds(household) - survey.beds(household)
}

fn burden(village: Village, survey: Survey, household: Household) -> Int {
  loss(village, survey, household) - village.share_of_loss(household)
}

pub fn ending(village: Village, survey: Survey) -> Ending {
  // Any stakes earn exactly one ending, and that's the one that they get.
  claim every outcome: Ending { (result == outcome) == is_earned(village, survey, outcome) }
  claim never panics

  // What each ending says of the stakes is so.
  claim (result == :unsown) == not survey.is_complete()
  claim (result == :old_lines) == is_all_as_it_was(village, survey)
  claim if result is :lie_rewarded(who) | :favorite(who) {
    survey.beds(who) >= village.old_beds(who) + (if who == village.liar() { 1 } else { 5 })
      and is_believed(village, survey, who) == (result is :lie_rewarded(_))
  }

  claim if result == :shared {
    every who: Household {
      survey.beds(who) >= village.old_beds(who) - village.share_of_loss(who) - 3
    }
  }

  // Nobody is praised for a sharing that paid the liar.
  claim if result == :shared {
    survey.beds(village.liar()) <= village.old_beds(village.liar())
  }

  claim if result is :liar_pays(who) | :scapegoat(who) {
    burden(village, survey, who) > 3 and (who == village.liar()) == (result is :liar_pays(_))
  }

  claim if result == :widow_pays { burden(village, survey, :merit) > 3 }

  if not survey.is_complete() { return :unsown }
  if Boundary.all.all(boundary => is_restored(village, survey, boundary)) { return :old_lines }

  prove every who: Household { loss(village, survey, who) == -gain(village, survey, who) }
  luckiest = Household.all.min_by(who => loss(village, survey, who)) else panic("there are six")
  if loss(village, survey, luckiest) <= -windfall { return unfair_gain(village, survey, luckiest) }

  bearer = Household.all.max_by(who => burden(village, survey, who)) else panic("there are six")
  if burden(village, survey, bearer) <= tolerable_burden {
    prove is_spread(village, survey)
    is_liar_ahead = loss(village, survey, village.liar()) < 0
    return if is_liar_ahead { unfair_gain(village, survey, village.liar()) } else { :shared }
  }

  if bearer == village.liar() { return :liar_pays(bearer) }
  if bearer == :merit { :widow_pays } else { :scapegoat(bearer) }
}

fn unfair_gain(village: Village, survey: Survey, who: Household) -> Ending {
  is_by_lying = who == village.liar() and is_lie_staked(village, survey)
  if is_by_lying { :lie_rewarded(who) } else { :favorite(who) }
}

// No tale blames the surveyor for a loss that nobody bore, or praises a sharing that didn't happen.
pub proof fn tales_are_true(village: Village, survey: Survey) {
  require survey.bank() == village.bank

  spec outcome = ending(village, survey)
  claim if outcome == :unsown { survey.unclaimed() > 0 }
  claim if outcome == :old_lines { loss(village, survey, :merit) >= village.lost_beds() - 2 }
  claim if outcome == :shared { loss(village, survey, :merit) <= village.lost_beds() - 7 }
  claim if outcome is :liar_pays(who) { loss(village, survey, who) < village.lost_beds() }
  claim if outcome is :liar_pays(who) | :scapegoat(who) { loss(village, survey, who) >= 6 }
  claim if outcome == :widow_pays { loss(village, survey, :merit) >= 6 }
}

pub proof fn a_shared_loss_falls_on_more_than_two(
  village: Village,
  survey: Survey,
  one: Household,
  other: Household,
) {
  require ending(village, survey) == :shared and one != other
  claim loss(village, survey, one) + loss(village, survey, other) < village.lost_beds()

  shares_make_up_the_loss(village)

  // The other four shares come to at least eight beds, and the two may take on only six of them.
  prove village.share_of_loss(:ipuy) >= 2 and village.share_of_loss(:nakht) >= 2
  prove village.share_of_loss(:senet) >= 2 and village.share_of_loss(:userhat) >= 2
  prove village.share_of_loss(:kawit) >= 2 and village.share_of_loss(:merit) >= 2
  prove village.share_of_loss(one) + village.share_of_loss(other) <= village.lost_beds() - 8 by {
    cases one
  }
}

// Whether both stakes are within a knot of where the old ones stood.
fn is_restored(village: Village, survey: Survey, boundary: Boundary) -> Bool {
  staked = survey.line(boundary.edge) else return false
  truth = village.old_lines[boundary.edge]
  (staked.north - truth.north).abs() <= 1 and (staked.south - truth.south).abs() <= 1
}

// Whether both stakes are more than a knot out toward the lie. They needn't go all the way, since
// the river may leave room for only two knots of a lie about the old channel.
fn is_lie_staked(village: Village, survey: Survey) -> Bool {
  staked = survey.line(village.lie.edge) else return false
  truth = village.old_lines[village.lie.edge]
  staked.north - truth.north > 1 and staked.south - truth.south > 1
}

// The households that told no lie, and have less than they had.
pub fn honest_losers(village: Village, survey: Survey) -> List<Household> {
  claim every who: Household {
    result.has(who) == (who != village.liar() and survey.beds(who) < village.old_beds(who))
  }

  // Wherever the stakes go, someone honest must get less.
  claim if survey.bank() == village.bank { not result.is_empty() }
  claim never panics

  Household.all.filter(who => who != village.liar() and loss(village, survey, who) > 0)
}
