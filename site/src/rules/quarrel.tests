import ./game { Move, replay }
import ./land { Household }
import ./move_helpers { hearings, ruling, story_of, waits }
import ./village { Seed, Village, last_seed }

test "each quarrel has one story for each neighbor" {
  for boundary in Boundary.all {
    stories = Story.all.filter(story => story.boundary == boundary)
    expect stories.map(story => boundary.neighbor(story.at_fault)) == boundary.neighbors()
  }
}

test "either neighbor is in the wrong about as often, whoever lies and however the rest fall" {
  set_time_limit(120s)
  var by_liar = Map<(Household, Story), Int>(), liars = Map<Household, Int>()
  var together = Map<List<Story>, Int>(), mixes = Set<(Household, List<Story>)>()
  for seed in 1..=last_seed {
    liar = Village(seed).liar()
    stories = Boundary.all.map(boundary => story_of(seed, boundary))
    liars.get_or_insert(liar, 0) += 1
    for story in stories { by_liar.get_or_insert((liar, story), 0) += 1 }
    together.get_or_insert(stories, 0) += 1
    mixes.add((liar, stories))
  }

  for (liar, _), floods in by_liar {
    expect 46 <= 100 * floods / (liars.get(liar) else panic("counted above")) < 54
  }

  // The five can fall in 32 ways, so each way should have about 312 floods.
  expect mixes.size == 5 * 32 and together.all((_, floods) => 250 <= floods <= 375)
}

test "a ruling needs both neighbors heard, and a second is refused and costs nothing" {
  is_right = each(true, false)
  first = ruling(:path, is_right: is_right)
  for who in Boundary.path.neighbors() {
    expect replay(1, hearings([who])).refusal(first) == :side_unheard
  }

  moves = hearings([:nakht, :senet]) + [first]
  game = replay(1, moves)
  expect game.standing(:path) == if is_right { :at_peace } else { :embittered }
  expect game.tasks_left == 1 and game.standing(:hedge) == :open
  second = Move.work(:rule(:path, each(Side.all)))
  expect game.refusal(second) == :already_done and replay(1, moves + [second]) == game
}

test "one sign isn't enough to dig by, and a second dig is refused and costs nothing" {
  (measure, dig) = (Move.work(:measure(:hedge)), Move.work(:dig(:hedge)))
  expect replay(1, [measure]).refusal(dig) == :not_proved
  moves = [measure] + waits(3) + [measure, dig]
  expect replay(1, moves).refusal(dig) == :already_done
  expect replay(1, moves + [dig]) == replay(1, moves)
}

test "ruling as the object says makes peace" (seed: Seed, boundary: Boundary) {
  digging = [Move.work(:measure(boundary)), Move.work(:dig(boundary))]
  var game = replay(seed, hearings(boundary.neighbors()) + waits(8) + digging)
  some(:dug(story)) = copy game.daybook.last()?.event else panic("the dig was refused")
  expect story.boundary == boundary and game.standing(boundary) == :open
  game.play(:work(:rule(boundary, story.at_fault)))
  expect game.standing(boundary) == :at_peace
}
