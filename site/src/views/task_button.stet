import ../rules/game { Task }
import ../season
import ../story/refusals { explain }

// A button that spends one of the morning's tasks. If it can't, its tooltip says why, so it has to
// be able to keep the focus. Tasks are scarce, so a double click spends only one.
pub view TaskButton(job: Task, is_risky: Bool = false, children: view(), ...button) {
  live refusal = season.now.refusal(:work(job))

  <button
    class.primary={not is_risky}
    aria-disabled={@refusal is not none}
    data-tip={@refusal.map(explain)}
    on.click={if event.click_count <= 1 { season.play(season.now, :work(job)) }}
    ...
  >
    children()
  </button>
}
