import ./game { Move, replay }
import ./move_helpers { hearings, ruling, stakes, waits }

test "the true line is resented until it's proved" {
  var game = replay(1, stakes(:hedge, 10, 9) + waits(3))
  expect trust(game, :ipuy) == 45 - 5
  game.play(:work(:measure(:hedge)))
  expect trust(game, :ipuy) == 45 + 5 + 15
}

test "a challenge wounds the honest, and pleases the liar's victim" {
  game = replay(1, [
    :work(:hear(:merit)), :work(:challenge(:merit)), :wait,
    :work(:hear(:kawit)), :work(:challenge(:kawit)),
  ])

  expect Household.all.map(household => trust(game, household)) == [45, 45, 45, 45, 45, 40]
  expect expected_beds(game, :kawit) == 29
}

test "moving a stake annoys the two neighbors, and nobody else" {
  game = replay(1, [:work(:stake(:path, :north, 20)), :work(:stake(:path, :north, 21))])
  expect Household.all.map(household => trust(game, household)) == [45, 43, 43, 45, 45, 45]
}

test "a household refuses to share until it trusts you, and may be asked again" {
  ask = Move.work(:ask_to_share(:ipuy))
  var game = replay(1, [:work(:hear(:ipuy))])
  expect game.refusal(ask) == :loss_unknown
  for move in [Move.work(:sound_river), ask] { game.play(move) }
  expect game.has_happened(:declined(:ipuy)) and expected_beds(game, :ipuy) == 23
  for move in waits(3) + [:work(:measure(:hedge)), ask] { game.play(move) }
  expect expected_beds(game, :ipuy) == 16 and game.refusal(ask) == :already_done
}

test "the liar shares only once caught" {
  var game = replay(1, waits(7) + [:work(:hear(:kawit)), :work(:measure(:ditch))])
  expect trust(game, :kawit) == willing_trust and not will_share(game, :kawit)
  game.play(:work(:challenge(:kawit)))
  expect will_share(game, :kawit)
}

test "each of a household's two lines earns trust when it's proved" {
  game = replay(1, waits(3) + [:work(:measure(:hedge)), :work(:measure(:path))])
  expect Household.all.map(household => trust(game, household)) == [50, 55, 50, 45, 45, 45]
}

// Ipuy expects 23 beds, and these plots have 10, 12, 14, 24, 26 and 40.
test "a plot's size can cost at most 40 points of trust, and earn at most 25" {
  trusts = [5, 6, 7, 12, 13, 20].map(knot => trust(replay(1, stakes(:hedge, knot, knot)), :ipuy))
  expect trusts == [5, 5, 15, 65, 70, 70]
}

// Ipuy is in the wrong about the hedge, and Nakht about the path.
test "a household's two rulings both count" {
  (hedge, path, expected) = each(
    (true, true, [40, 50, 65]),
    (true, false, [40, 75, 30]),
    (false, true, [65, 15, 65]),
    (false, false, [65, 40, 30]),
  )

  rulings = [ruling(:hedge, is_right: hedge), :wait, ruling(:path, is_right: path)]
  game = replay(1, hearings([:ipuy, :nakht, :senet]) + rulings)
  expect Household.all.map(household => trust(game, household)) == expected[..] + [45, 45, 45]
}

test "a ruling counts when someone is asked for beds, but an agreement stands" {
  ask = Move.work(:ask_to_share(:nakht))
  opening = hearings([:ipuy, :nakht]) + [:work(:sound_river)] + waits(3)
  (proof, slight) = (Move.work(:measure(:hedge)), ruling(:hedge, is_right: false))
  expect not replay(1, opening + [ask]).has_agreed(:nakht)
  expect replay(1, opening + [ruling(:hedge), ask]).has_agreed(:nakht)
  expect not replay(1, opening + [proof, slight, ask]).has_agreed(:nakht)
  game = replay(1, opening + [proof, ask, slight])
  expect game.has_agreed(:nakht) and trust(game, :nakht) == 35
}
