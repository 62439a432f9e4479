import ./game { replay }
import ./move_helpers { waits }

test "proving a line brings both neighbors' hopes down to it" {
  var game = replay(1, waits(3))
  expect (expected_beds(game, :ipuy), expected_beds(game, :nakht)) == (23, 30)
  game.play(:work(:measure(:hedge)))
  expect (expected_beds(game, :ipuy), expected_beds(game, :nakht)) == (19, 25)
}
