fn every_village() -> List<Village> { List.filled_by(last_seed, index => Village(index + 1)) }

test "a seed always gives the same village, and the next seed another" {
  expect Village(7) == Village(7) and Village(7).old_lines != Village(8).old_lines
}

test "in every village all remember generously, and only the lie is over three knots out" {
  for village in every_village() {
    for boundary in Boundary.all {
      for dike in Dike.all {
        truth = village.old_lines[boundary.edge].at(dike)
        inland_gain = village.memory(boundary.inland, boundary.edge).at(dike) - truth
        riverward_gain = truth - village.memory(boundary.riverward, boundary.edge).at(dike)
        expect 1 <= riverward_gain <= 3
        expect if boundary == village.lie { 5 <= inland_gain <= 6 } else { 1 <= inland_gain <= 3 }
      }
    }
  }
}

test "in every village the shared lines can be staked, and cost everyone something" {
  for village in every_village() {
    expect Household.all.sum(household => village.share_of_loss(household)) == village.lost_beds()
    for household in Household.all {
      near = village.shared_line(household.inland_edge)
      far = village.shared_line(household.river_edge)
      expect Dike.all.all(dike => far.at(dike) - near.at(dike) >= narrowest_plot)
      expect village.share_of_loss(household) > 0
    }
  }
}

test "anyone but Merit may be the liar" {
  liars = List.filled_by(50, index => Village(index + 1).liar())
  expect Household.all.filter(household => not liars.has(household)) == [:merit]
}
