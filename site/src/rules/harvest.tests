import ./game { Move, replay }
import ./move_helpers { line_a_day, old_knots, stakes, waits }
import ./need { sacks_shown }

test "high ground dries first" {
  expect Household.all.map(household => moisture(household, 1)) == [100, 100, 100, 100, 100, 100]
  expect Household.all.map(household => moisture(household, 7)) == [82, 86, 90, 94, 94, 94]
}

test "a sown plot keeps the moisture of its sowing day" {
  game = replay(1, waits(1) + stakes(:hedge, 10, 9) + waits(8))
  expect sown_on(game, :ipuy) == 2 and sown_on(game, :nakht) is none
  expect (sacks_grown(game, :ipuy), sacks_needed(game, :ipuy)) == (75, 45)
}

test "moving a stake means sowing again, in drier soil" {
  game = replay(1, stakes(:hedge, 10, 9) + waits(9) + [:work(:stake(:hedge, :south, 10))])
  expect seedbed(game, :ipuy) == 67 and sacks_grown(game, :ipuy) == 53
}

test "a stake on someone else's boundary doesn't disturb a plot" {
  expect sown_on(replay(1, stakes(:hedge, 10, 9) + waits(3) + stakes(:path, 21, 20)), :ipuy) == 1
}

test "an unstaked household has a forecast, which comes to nothing in the end" {
  games = [0, 6, 12].map(mornings => replay(1, waits(mornings)))
  expect games.map(game => sacks_shown(game, :ipuy)) == [80, 65, 0]
  expect games.map(game => sacks_grown(game, :ipuy)) == [0, 0, 0]
}

test "a dig has both its neighbors sow again, and nobody else" {
  dig = [Move.work(:measure(:flax)), Move.work(:dig(:flax))]
  game = replay(1, line_a_day(old_knots) + waits(2) + dig + waits(2))
  expect Household.all.map(who => sown_on(game, who)) == [1, 2, 8, 8, 5, 5]
}

test "a dig costs nothing to a plot that's closed later" {
  dig = [Move.work(:measure(:hedge)), Move.work(:dig(:hedge))]
  expect sown_on(replay(1, waits(3) + dig), :ipuy) is none
  expect sown_on(replay(1, waits(3) + dig + waits(1) + stakes(:hedge, 10, 9)), :ipuy) == 5
}
