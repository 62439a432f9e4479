import ../rules/game { Move, replay }
import ../rules/village { last_seed }

test "in every flood, each tag finds a place that's clear of the signs and the other tags" {
  set_time_limit(120s)
  moves = Household.all.flat_map(who => [Move.work(:hear(who)), :wait]) + [:wait, :wait]
  for seed in 1..=last_seed {
    game = replay(seed, moves)
    finds = game.finds()
    tags = heard_memories(game).map(memory => tag_center(memory, finds))
    expect (finds.size, tags.size) == (11, 11)
    for (x, y) in tags {
      expect tags.count(other => (other.0 - x).abs() < 70 and (other.1 - y).abs() < 20) == 1

      // A sign reaches 33 to each side of its spot, 62 above it and 4 below.
      for find in finds {
        spot = depth_y(find.depth)
        expect (along_x(find.along) - x).abs() >= 35 + 33
          or y + 10 <= spot - 62
          or y - 10 >= spot + 4
      }
    }
  }
}
