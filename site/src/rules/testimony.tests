import ./game { replay }
import ./move_helpers { waits }
import ./village { Seed }

test "a measured sign always tells the lie from a fond memory" (seed: Seed, boundary: Boundary) {
  for household in boundary.neighbors() {
    game = replay(seed, waits(5) + [:work(:hear(household)), :work(:measure(boundary))])
    error = memory_error(game, household, boundary) else panic("every boundary has a sign by now")
    expect (error > 30) == (boundary == game.village.lie and household == game.village.liar())
  }
}
