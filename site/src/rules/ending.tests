import ./game { replay }
import ./move_helpers { feeding_knots, line_a_day, old_knots }

fn ending_of(knots: [(Int, Int)]) -> Ending {
  game = replay(1, line_a_day(knots))
  ending(game.village, game.survey)
}

test "each ending can be reached by its stakes" {
  expect ending_of(old_knots[..4]) == :unsown
  expect ending_of(old_knots) == :old_lines
  expect ending_of(feeding_knots) == :shared
  expect ending_of([(10, 9), (21, 20), (32, 29), (42, 43), (59, 57)]) == :lie_rewarded(:kawit)
  expect ending_of([(13, 11), (21, 20), (32, 29), (42, 43), (56, 54)]) == :favorite(:ipuy)
  expect ending_of([(10, 9), (21, 20), (32, 29), (42, 43), (47, 48)]) == :liar_pays(:kawit)
  expect ending_of([(12, 9), (21, 20), (32, 29), (42, 43), (56, 54)]) == :widow_pays
  expect ending_of([(10, 9), (21, 20), (32, 29), (37, 34), (49, 46)]) == :scapegoat(:userhat)
}

test "a knot's error still counts as the old line" {
  expect ending_of([(11, 10), (20, 19), (33, 30), (42, 43), (55, 53)]) == :old_lines
}

test "cutting the liar to the bone still leaves Merit short" {
  game = replay(1, line_a_day([(10, 9), (21, 20), (32, 29), (42, 43), (47, 48)]))
  expect game.survey.beds(:kawit) == 10 and honest_losers(game.village, game.survey) == [:merit]
}

// Kawit's lie is that the channel ran from knot 62 to knot 59, and not from 56 to 54. In each of
// these she also gains six beds across the temple ditch, which she told no lie about.
test "a liar's gain is a lie taking root only if the stakes follow the lie" {
  (channel, expected) = each(
    ((56, 54), Ending.favorite(:kawit)),
    ((55, 54), Ending.favorite(:kawit)),
    ((57, 55), Ending.favorite(:kawit)),
    ((59, 55), Ending.favorite(:kawit)),
    ((57, 57), Ending.favorite(:kawit)),
    ((58, 56), Ending.lie_rewarded(:kawit)),
  )

  expect ending_of([(10, 9), (21, 20), (32, 29), (39, 40), channel]) == expected
}

test "of two who gain alike, the one nearer the desert is named, though the other's lie is staked" {
  expect ending_of([(13, 11), (21, 20), (32, 29), (42, 43), (59, 56)]) == :favorite(:ipuy)
  expect ending_of([(13, 11), (21, 20), (32, 29), (42, 43), (59, 57)]) == :lie_rewarded(:kawit)
}

test "a liar who's even one bed ahead spoils a divided loss" {
  (ditch, beds_ahead, expected) = each(
    ((32, 34), 4, Ending.favorite(:kawit)),
    ((34, 35), 1, Ending.favorite(:kawit)),
    ((34, 36), 0, Ending.shared),
  )

  game = replay(1, line_a_day([(7, 7), (16, 15), (24, 22), ditch, (48, 47)]))
  expect game.survey.beds(:kawit) == 25 + beds_ahead
  expect ending(game.village, game.survey) == expected
}

// In flood 8, Ipuy lies about the hedge, which ran from knot 11 to knot 10.
test "a liar's small gain is a lie taking root if both stakes follow the lie by two knots" {
  (hedge, expected) =
    each(((13, 12), Ending.lie_rewarded(:ipuy)), ((14, 11), Ending.favorite(:ipuy)))
  game = replay(8, line_a_day([hedge, (20, 22), (27, 27), (39, 40), (49, 49)]))
  expect game.survey.beds(:ipuy) == 21 + 4
  expect ending(game.village, game.survey) == expected
}

test "a liar who spoils a divided loss is named, though someone else gains more" {
  game = replay(1, line_a_day([(11, 10), (19, 18), (27, 24), (35, 36), (49, 48)]))
  expect (game.survey.beds(:ipuy), game.survey.beds(:kawit)) == (19 + 2, 25 + 1)
  expect ending(game.village, game.survey) == :favorite(:kawit)
}
