// The title, the calendar, and the button that ends a morning.
import ../rules/game { last_morning, tasks_a_morning }
import ../season
import ./sealing

pub view Masthead() {
  <header>
    <hgroup>
      <h1>"What the Mud Remembers"</h1>
      <p>"Flood no. {season.seed}"</p>
    </hgroup>
  </header>
  <Calendar/>
}

view Calendar() {
  live game = season.now

  <section class="calendar" aria-label="Calendar">
    if @game.is_over {
      <p class="morning">"Harvest"</p>
    } else {
      <div class="morning">
        "Morning {@game.morning} of {last_morning}"
        <Beads filled={@game.morning} count={last_morning}/>
      </div>
      <div class="tasks">
        "{@game.tasks_left.with_noun("task", "tasks")} left"
        <Beads filled={@game.tasks_left} count={tasks_a_morning}/>
      </div>
      <button
        class.primary={@game.tasks_left == 0}
        on.click={
          if @game.morning < last_morning { season.play(:wait) } else { sealing.seal_survey() }
        }
      >
        if @game.morning < last_morning { "Wait for tomorrow" } else { "End the season" }
      </button>
    }
  </section>
}

view Beads(filled: Int, count: Int) {
  <span class="beads" aria-hidden="true">
    for bead in 0..count { <i class.filled={bead < filled}></i> }
  </span>
}
