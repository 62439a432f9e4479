// The stakes that earn each ending, for the claims in ending.stet. This is worked out from the
// lines themselves, and shares no sums or limits with the code that it judges.
import ./ending { Ending }
import ./land { Boundary, Dike, Edge, Household }
import ./survey { Survey }
import ./village { Village }

pub spec fn is_earned(village: Village, survey: Survey, outcome: Ending) -> Bool {
  is_redrawn = is_all_staked(survey) and not is_all_as_it_was(village, survey)
  has_windfall = any who: Household { gain(village, survey, who) >= 5 }
  match outcome {
    :unsown => not is_all_staked(survey)
    :old_lines => is_all_as_it_was(village, survey)
    :lie_rewarded(who) =>
      is_redrawn and is_favored(village, survey, who) and is_believed(village, survey, who)
    :favorite(who) =>
      is_redrawn and is_favored(village, survey, who) and not is_believed(village, survey, who)
    :shared =>
      is_redrawn and is_spread(village, survey) and gain(village, survey, village.liar()) <= 0
    :liar_pays(who) =>
      is_redrawn and not has_windfall and bears_most(village, survey, who) and who == village.liar()
    :widow_pays => is_redrawn and not has_windfall and bears_most(village, survey, :merit)
    :scapegoat(who) => {
      is_bystander = who != village.liar() and who != :merit
      is_redrawn and not has_windfall and bears_most(village, survey, who) and is_bystander
    }
  }
}

spec fn is_all_staked(survey: Survey) -> Bool {
  every boundary: Boundary {
    every dike: Dike { survey.stake(boundary, dike) is not none }
  }
}

pub spec fn is_all_as_it_was(village: Village, survey: Survey) -> Bool {
  every boundary: Boundary {
    every dike: Dike {
      survey.stake(boundary, dike) is some(knot)
        and -1 <= knot - village.old_lines[boundary.edge].at(dike) <= 1
    }
  }
}

// They lied, and both stakes of that line have left the truth, on the side of their story.
pub spec fn is_believed(village: Village, survey: Survey, who: Household) -> Bool {
  who == village.liar() and every dike: Dike {
    truth = village.old_lines[village.lie.edge].at(dike)
    story = village.memory(who, village.lie.edge).at(dike)
    survey.stake(village.lie, dike) is some(knot) and knot > truth + 1 and story > truth + 1
  }
}

// Nobody has a windfall, and nobody bears much more than a share.
pub spec fn is_spread(village: Village, survey: Survey) -> Bool {
  every who: Household {
    gain(village, survey, who) < 5 and excess(village, survey, who) <= 3
  }
}

// They have the largest windfall, or they lied and are ahead where the loss is otherwise spread.
spec fn is_favored(village: Village, survey: Survey, who: Household) -> Bool {
  gains_most(village, survey, who)
    or (who == village.liar() and gain(village, survey, who) >= 1 and is_spread(village, survey))
}

// Here and in bears_most, a tie goes to the household that's nearest the desert.
spec fn gains_most(village: Village, survey: Survey, who: Household) -> Bool {
  gain(village, survey, who) >= 5 and every other: Household {
    lead = gain(village, survey, who) - gain(village, survey, other)
    lead > 0 or (lead == 0 and who.inland_edge <= other.inland_edge)
  }
}

spec fn bears_most(village: Village, survey: Survey, who: Household) -> Bool {
  excess(village, survey, who) > 3 and every other: Household {
    lead = excess(village, survey, who) - excess(village, survey, other)
    lead > 0 or (lead == 0 and who.inland_edge <= other.inland_edge)
  }
}

// The beds that a household has lost beyond its share.
spec fn excess(village: Village, survey: Survey, who: Household) -> Int {
  -gain(village, survey, who) - village.share_of_loss(who)
}

// Each knot that a stake moves hands one bed to a neighbor.
pub spec fn gain(village: Village, survey: Survey, who: Household) -> Int {
  drift(village, survey, who.river_edge) - drift(village, survey, who.inland_edge)
}

// How many knots an edge's two ends have moved toward the river, together.
spec fn drift(village: Village, survey: Survey, edge: Edge) -> Int {
  line = survey.line(edge) else return 0
  line.north - village.old_lines[edge].north + line.south - village.old_lines[edge].south
}
