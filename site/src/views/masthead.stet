// The title, the calendar, and the button that ends a morning.
import ../rules/game { last_morning, tasks_a_morning }
import ../season
import ./guide { HowToPlay }
import ./new_flood { NewFlood }
import ./sealing

pub view Masthead() {
  var shows_help = false
  var is_choosing_flood = false

  <header>
    <hgroup>
      <h1>"What the Mud Remembers"</h1>
      <p>"Flood no. {season.seed}"</p>
    </hgroup>
    <button class="link" on.click={@shows_help = true}>"How to play"</button>
    <button
      class={if season.now.is_over { "primary" } else { "link" }}
      on.click={@is_choosing_flood = true}
    >
      "New flood"
    </button>
  </header>
  if season.has_begun { <Calendar/> }
  if @shows_help { <HowToPlay on.close={@shows_help = false}/> }
  if @is_choosing_flood { <NewFlood on.close={@is_choosing_flood = false}/> }
}

view Calendar() {
  live game = season.now

  <section class="calendar" aria-label="Calendar">
    if @game.is_over {
      <p class="morning">"Four months later"</p>
    } else {
      <div class="morning">
        "Morning {@game.morning} of {last_morning}"
        <Beads filled={@game.morning} count={last_morning}/>
      </div>
      <div class="tasks">
        "{@game.tasks_left.with_noun("task", "tasks")} left"
        <Beads filled={@game.tasks_left} count={tasks_a_morning}/>
      </div>
      <button
        class.primary={@game.tasks_left == 0}
        on.click={
          // A morning can't be had back, so a double click ends only one.
          if event.click_count > 1 { return }
          if @game.morning < last_morning {
            season.play(@game, :wait)
          } else {
            sealing.seal_survey()
          }
        }
      >
        if @game.morning < last_morning { "Wait for tomorrow" } else { "End the season" }
      </button>
    }
  </section>
}

view Beads(filled: Int, count: Int) {
  <span class="beads" aria-hidden="true">
    for bead in 0..count { <i class.filled={bead < filled}></i> }
  </span>
}
