fn bare_mud() -> Survey { Survey(Line { north: 60, south: 63 }) }

fn plots(survey: Survey) -> List<Int> { Household.all.map(household => survey.beds(household)) }

test "a plot needs both stakes of both its lines" {
  var survey = bare_mud()
  survey.drive(:path, :north, 20)
  survey.drive(:path, :south, 22)
  survey.drive(:flax, :north, 31)
  expect plots(survey) == [0, 0, 0, 0, 0, 0] and survey.unclaimed() == 123
  survey.drive(:flax, :south, 30)
  expect plots(survey) == [0, 0, 19, 0, 0, 0] and survey.unclaimed() == 104
}

test "the desert and the bank need no stakes" {
  var survey = bare_mud()
  for dike in Dike.all {
    survey.drive(:hedge, dike, 8)
    survey.drive(:channel, dike, 50)
  }

  expect plots(survey) == [16, 0, 0, 0, 0, 23] and survey.unclaimed() == 84
}

test "a stake leaves five knots for every plot on each side of it" {
  var survey = bare_mud()
  expect [14, 15, 45, 46].map(knot => survey.obstacle(:flax, :north, knot)) == [0, none, none, 6]
  survey.drive(:flax, :north, 30)
  expect [20, 21].map(knot => survey.obstacle(:hedge, :north, knot)) == [none, 3]
  expect [34, 35].map(knot => survey.obstacle(:ditch, :north, knot)) == [3, none]
  expect survey.obstacle(:ditch, :south, 30) is none
  expect survey.obstacle(:flax, :north, 31) is none
}

test "missing stakes are estimated by splitting their gap evenly" {
  var survey = bare_mud()
  survey.drive(:path, :north, 12)
  expect survey.estimate(1) == Line { north: 6, south: 10 }
  expect survey.estimate(2) == Line { north: 12, south: 21 }
  expect survey.estimate(5) == Line { north: 48, south: 52 }
}
