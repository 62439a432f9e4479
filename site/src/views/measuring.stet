// What the rope can be run out to, and what it has shown.
import ../rules/game { Game }
import ../rules/land { Boundary, Household }
import ../rules/testimony { memory_error }
import ../rules/village { fondest_memory }
import ../season
import ../story/units { beds, knots }
import ./task_button { TaskButton }

pub view Measuring() {
  live game = season.now

  <p class="hint">
    "Two measured signs prove a line. A memory over {fondest_memory} knots out is a lie."
  </p>
  <ul>
    <li>
      <div>
        <b>"The riverbank"</b>
        <small class="progress">
          if @game.knows_of_loss() {
            "The river has taken {beds(@game.village.lost_beds())}."
          } else {
            "Nobody disputes the river."
          }
        </small>
      </div>
      if not @game.knows_of_loss() {
        <TaskButton job={:sound_river} class="small">"Wade out"</TaskButton>
      }
    </li>
    for boundary in reverse Boundary.all { <BoundaryRow boundary={boundary}/> }
  </ul>
}

view BoundaryRow(boundary: Boundary) {
  live game = season.now

  <li tabindex="-1" data-boundary={boundary}>
    <div>
      <b>"The {boundary.title}"</b>
      <small class="progress">{progress(@game, boundary)}</small>
      <small class="witnesses">
        {boundary.neighbors().map(who => witness(@game, who, boundary)).join(" · ")}
      </small>
    </div>
    if not @game.is_proved(boundary) {
      <TaskButton job={:measure(boundary)} class="small" aria-label="Measure the {boundary.title}">
        "Measure"
      </TaskButton>
    }
  </li>
}

fn progress(game: Game, boundary: Boundary) -> Text {
  if game.is_proved(boundary) {
    line = game.village.old_lines[boundary.edge]
    return "Proved: knot {line.north} to knot {line.south}."
  }

  signs = game.finds_on(boundary)
  if signs.is_empty() { return "No sign yet." }
  "{signs.size.with_noun("sign", "signs")}, {signs.count(find => game.is_measured(find))} measured."
}

fn witness(game: Game, household: Household, boundary: Boundary) -> Text {
  if not game.has_heard(household) { return "{household.title} is unheard" }
  error = memory_error(game, household, boundary) else return "{household.title} is untested"
  "{household.title} is {knots(error)} out"
}
