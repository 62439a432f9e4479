import ./game { replay }
import ./plays { stakes, waits }

test "high ground dries first" {
  expect Household.all.map(household => moisture(household, 1)) == [100, 100, 100, 100, 100, 100]
  expect Household.all.map(household => moisture(household, 7)) == [82, 86, 90, 94, 94, 94]
}

test "a sown plot keeps the moisture of its sowing day" {
  game = replay(1, waits(1) + stakes(:hedge, 10, 9) + waits(8))
  expect sown_on(game, :ipuy) == 2 and sown_on(game, :nakht) is none
  expect (sacks(game, :ipuy), sacks_needed(game, :ipuy)) == (75, 45)
}

test "moving a stake means sowing again, in drier soil" {
  game = replay(1, stakes(:hedge, 10, 9) + waits(9) + [:work(:stake(:hedge, :south, 10))])
  expect seedbed(game, :ipuy) == 67 and sacks(game, :ipuy) == 53
}

test "a stake on someone else's boundary doesn't disturb a plot" {
  expect sown_on(replay(1, stakes(:hedge, 10, 9) + waits(3) + stakes(:path, 21, 20)), :ipuy) == 1
}

test "an unstaked household has a forecast, which comes to nothing in the end" {
  expect [0, 6, 12].map(mornings => sacks(replay(1, waits(mornings)), :ipuy)) == [80, 65, 0]
}
