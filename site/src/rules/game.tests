import ./finds { Specimen }
import ./move_helpers { old_knots, stakes, waits }

fn specimens(game: Game) -> List<Specimen> { game.finds().map(find => find.specimen) }

// Saved games are replayed from their seed, so a seed has to go on meaning the same village.
test "flood 1 is the village that it has always been" {
  village = Game(1).village
  knots = village.old_lines.map(line => (line.north, line.south))
  expect knots[1..6] == old_knots and knots[6] == (74, 70)
  expect (village.bank.north, village.bank.south, village.liar()) == (64, 62, :kawit)
}

test "a morning has four tasks, and the next has four more" {
  var game = replay(1, stakes(:hedge, 10, 9) + stakes(:path, 21, 20))
  expect game.refusal(:work(:hear(:nakht))) == :too_hot
  game.play(:wait)
  expect (game.morning, game.tasks_left) == (2, 4)
}

test "a task that would teach nothing is refused, and costs nothing" {
  game = replay(1, [:work(:hear(:ipuy)), :work(:hear(:ipuy)), :work(:measure(:ditch))])
  expect game.tasks_left == 3
  expect game.refusal(:work(:measure(:ditch))) == :nothing_to_measure
  expect game.refusal(:work(:challenge(:kawit))) == :not_heard
}

test "waiting brings up the signs" {
  expect specimens(Game(1)) == [:acacia]
  expect specimens(replay(1, waits(3))) == [:acacia, :scarab, :flax, :hoopoe, :halfa]
}

test "a sign that comes up after a measuring needs another" {
  var game = replay(1, [Move.work(:measure(:hedge))] + waits(3))
  expect not game.is_proved(:hedge)
  game.play(:work(:measure(:hedge)))
  expect game.is_proved(:hedge) and not game.is_proved(:path)
}

test "sounding the river finds the loss at once, and only once" {
  game = replay(1, [Move.work(:sound_river)] + waits(10))
  expect game.finds().filter(find => find.specimen == :tamarisk).map(find => find.morning) == [1]
}

test "the loss shows itself by the ninth morning" (seed: Seed) {
  expect not replay(seed, waits(6)).knows_of_loss() and replay(seed, waits(8)).knows_of_loss()
}

test "only the liar confesses" {
  household = each(Household.all)
  game = replay(1, [:work(:hear(household)), :work(:challenge(household))])
  expect game.has_happened(:confessed(household)) == (household == :kawit)
  expect game.has_happened(:insulted(household)) == (household != :kawit)
}

test "the season ends after the twelfth morning" {
  expect not replay(1, waits(11)).is_over
  expect replay(1, waits(12)).refusal(:wait) == :season_over
}
