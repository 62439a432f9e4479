import ./game { replay }
import ./move_helpers { waits }

test "proving the channel doesn't show Merit's need while the old bank is still under water" {
  var early_proofs = 0
  for seed in 1..=20 {
    var game = replay(seed, waits(6) + [:work(:measure(:channel))])
    if not game.is_proved(:channel) { continue }
    early_proofs += 1
    expect shown_need(game, :merit) == :unknown
    game.play(:work(:sound_river))
    expect shown_need(game, :merit) == :known(sacks_needed(game, :merit))
  }

  expect early_proofs > 0
}
