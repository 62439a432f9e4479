// The game is meant to be hard but fair: a player who does everything in good order can win over
// the whole village, and feed it.
import ./ending { ending }
import ./game { Game, Task }
import ./harvest { sacks_grown, sacks_needed }
import ./land { Boundary, Dike, Household }
import ./trust { trust, will_share, willing_trust }
import ./village { Seed, last_seed }

// Works down the slope, since the high ground dries first.
fn plan(game: Game, spares_nakht: Bool) -> List<Task> {
  var tasks: List<Task> = [:sound_river]
  for boundary in Boundary.all {
    var line = game.village.shared_line(boundary.edge)
    if spares_nakht and boundary == :path { line.north += 1 }
    tasks.push(:measure(boundary))
    tasks += Dike.all.map(dike => Task.stake(boundary, dike, line.at(dike)))
  }

  for household in Household.all { tasks += [:hear(household), :ask_to_share(household)] }
  tasks + [:challenge(game.village.liar())]
}

// Whether the player has learned enough for the task, and it wouldn't be wasted.
fn is_ripe(game: Game, task: Task) -> Bool {
  match task {
    :measure(boundary) => game.finds_on(boundary).size == 2
    :stake(boundary, _, _) => game.is_proved(boundary) and game.has_agreed(boundary.inland)
    :ask_to_share(household) => will_share(game, household)
    :challenge(_) => game.is_proved(game.village.lie)
    else => true
  }
}

fn play_carefully(seed: Seed, spares_nakht: Bool = false) -> Game {
  var game = Game(seed)
  tasks = plan(game, spares_nakht)
  while not game.is_over {
    match tasks.first_where(task => game.refusal(:work(task)) is none and is_ripe(game, task)) {
      some(task) => game.play(:work(task))
      none => game.play(:wait)
    }
  }

  game
}

fn hungry(game: Game) -> List<Household> {
  Household.all.filter(who => sacks_grown(game, who) < sacks_needed(game, who))
}

test "in every flood, careful play feeds all six households and earns their trust" {
  set_time_limit(300s)
  for seed in 1..=last_seed {
    // In these two, the shared lines leave Nakht a sack short, so he needs one of Senet's beds.
    is_tight = seed is 4864 | 9940
    if is_tight { expect hungry(play_carefully(seed)) == [:nakht] }
    game = play_carefully(seed, spares_nakht: is_tight)
    expect ending(game.village, game.survey) == :shared
    expect hungry(game) == []
    expect Household.all.all(who => trust(game, who) >= willing_trust)
  }
}
