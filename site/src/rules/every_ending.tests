// The claims say which stakes earn an ending. These show that a player can drive such stakes, in
// every flood.
import ./ending { Ending, ending }
import ./game { replay }
import ./land { Boundary, Dike, Household, Line, narrowest_plot }
import ./move_helpers { line_a_day }
import ./village { Seed, Village, last_seed }

// The five lines that a player means to stake.
data Plan { seed: Seed, village: Village, lines: List<Line> }

fn restoring(seed: Seed) -> Plan {
  village = Village(seed)
  Plan { seed, lines: Boundary.all.map(boundary => village.old_lines[boundary.edge]), village }
}

fn sharing(seed: Seed) -> Plan {
  village = Village(seed)
  Plan { seed, lines: Boundary.all.map(boundary => village.shared_line(boundary.edge)), village }
}

// Moves every line between the two, so that nobody else's plot changes in size.
fn Plan.hand_over(edit self, giver: Household, taker: Household, dike: Dike, knots: Int) {
  (near, far) =
    (min(giver.inland_edge, taker.inland_edge), max(giver.inland_edge, taker.inland_edge))
  step = if taker.inland_edge == near { knots } else { -knots }
  for edit line in @lines[near..far] {
    if dike == :north { line.north += step } else { line.south += step }
  }
}

// Five beds: four from the next field toward the river, and one from the field after that.
fn Plan.enrich(edit self, who: Household) {
  for dike in Dike.all { @hand_over(next(who, 1), who, dike, 2) }
  @hand_over(next(who, 2), who, :north, 1)
}

// Leaves the narrowest plot that's allowed, and deals out the rest among the other five.
fn Plan.squeeze(edit self, who: Household) {
  var dealt = 0
  for dike in Dike.all {
    inland = if who == :ipuy { 0 } else { @lines[who.inland_edge - 1].at(dike) }
    spare = @lines[who.inland_edge].at(dike) - inland - narrowest_plot
    for _ in 0..spare {
      @hand_over(who, next(who, 1 + dealt % 5), dike, 1)
      dealt += 1
    }
  }
}

// Counts fields toward the river, and starts again at the desert.
fn next(who: Household, fields: Int) -> Household { Household.all[(who.inland_edge + fields) % 6] }

fn Plan.outcome(self) -> Ending {
  game = replay(@seed, line_a_day(@lines.map(line => (line.north, line.south))) + [:seal])
  ending(game.village, game.survey)
}

// Whether the old field was large enough to lose four beds beyond its share, and still be a plot.
fn can_overpay(village: Village, who: Household) -> Bool {
  village.old_beds(who) - village.share_of_loss(who) - 4 >= 2 * narrowest_plot
}

test "every flood can be left unsown, restored, shared, or left to the widow" {
  set_time_limit(120s)
  for seed in 1..=last_seed {
    var plan = restoring(seed)
    expect plan.outcome() == :old_lines and sharing(seed).outcome() == :shared
    plan.hand_over(:nakht, :ipuy, :north, 2)
    expect plan.outcome() == :widow_pays
    plan.lines.truncate(4)
    expect plan.outcome() == :unsown
  }
}

test "in every flood the lie can take root, or an honest neighbor be favored" {
  set_time_limit(120s)
  for seed in 1..=last_seed {
    for boundary in Boundary.all {
      var plan = restoring(seed)
      who = boundary.inland
      plan.enrich(who)
      expect plan.outcome()
        == if who == plan.village.liar() { :lie_rewarded(who) } else { :favorite(who) }
    }
  }
}

test "every flood can have a scapegoat, and the liar can pay unless their field was too small" {
  set_time_limit(120s)
  var poor_liars = 0
  for seed in 1..=last_seed {
    var scapegoats = 0
    for boundary in Boundary.all {
      var plan = sharing(seed)
      who = boundary.inland
      plan.squeeze(who)
      if not can_overpay(plan.village, who) {
        expect plan.outcome() == :shared
        if who == plan.village.liar() { poor_liars += 1 }
      } else if who == plan.village.liar() {
        expect plan.outcome() == :liar_pays(who)
      } else {
        expect plan.outcome() == :scapegoat(who)
        scapegoats += 1
      }
    }

    expect scapegoats > 0
  }

  expect poor_liars == 522
}
