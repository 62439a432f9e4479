// Choosing the seed for another game.
import widgets/dialog
import ../desk
import ../rope
import ../rules/village { Seed, last_seed }
import ../season

pub view NewFlood(on.close) {
  var number: Int? = 1 + Random.below(last_seed)
  live seed = if @number is some(number) { Seed.of(number) } else { none }

  fn begin() {
    if not season.begin(season.now, @seed else return) { return }
    desk.visit(:ipuy)
    desk.take_up_quarrel(:hedge)

    // The rope goes back by itself when the seed changes, but this may be the same flood again.
    rope.carry_to(:hedge)
    on.close()
  }

  <dialog.Dialog aria-label="Another flood" on.close={on.close()}>
    <form on.submit={begin()}>
      <h2>"Another flood"</h2>
      <p>
        "A flood's number fixes the old lines, the signs, the liar and who's in the wrong, so a"
        " friend who picks it gets the same village. This will wash away your work on flood"
        " no. {season.seed}."
      </p>
      <label>"Flood number" <input inputmode="numeric" value={edit @number}/></label>
      if @seed is none {
        <p class="danger" role="alert">"Choose a number from 1 to {last_seed}."</p>
      }
      <footer>
        // The focus starts here, so that a second Enter doesn't wash the game away.
        <button type="button" autofocus on.click={on.close()}>"Stay here"</button>
        <button class="primary" disabled={@seed is none}>"Let the river rise"</button>
      </footer>
    </form>
  </dialog.Dialog>
}
