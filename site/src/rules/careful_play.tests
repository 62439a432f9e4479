// The game is meant to be hard but fair: a player who does everything in good order can win over
// the whole village, and feed it.
import ./ending { ending }
import ./game { Game, Task }
import ./harvest { sacks, sacks_needed }
import ./land { Boundary, Dike, Household }
import ./trust { trust, will_share, willing_trust }
import ./village { Seed }

// Works down the slope, since the high ground dries first.
fn plan(game: Game) -> List<Task> {
  var tasks: List<Task> = [:sound_river]
  for boundary in Boundary.all {
    line = game.village.shared_line(boundary.edge)
    tasks.push(:measure(boundary))
    tasks += Dike.all.map(dike => Task.stake(boundary, dike, line.at(dike)))
  }

  for household in Household.all { tasks += [:hear(household), :ask_to_share(household)] }
  tasks + [:challenge(game.village.liar())]
}

// Whether the player has learned enough for the task, and it wouldn't be wasted.
fn is_ripe(game: Game, task: Task) -> Bool {
  match task {
    :measure(boundary) => game.finds_on(boundary).size == 2
    :stake(boundary, _, _) => game.is_proved(boundary) and game.has_agreed(boundary.inland)
    :ask_to_share(household) => will_share(game, household)
    :challenge(_) => game.is_proved(game.village.lie)
    else => true
  }
}

fn play_carefully(seed: Seed) -> Game {
  var game = Game(seed)
  tasks = plan(game)
  while not game.is_over {
    match tasks.first_where(task => game.refusal(:work(task)) is none and is_ripe(game, task)) {
      some(task) => game.play(:work(task))
      none => game.play(:wait)
    }
  }

  game
}

test "careful play feeds all six households, and earns their trust" {
  game = play_carefully(each(1..=100))
  expect ending(game.village, game.survey) == :shared
  for household in Household.all {
    expect trust(game, household) >= willing_trust
    expect sacks(game, household) >= sacks_needed(game, household)
  }
}
