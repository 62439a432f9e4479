// Laying the rope along a boundary, and driving a stake at each end.
import ../art/people { look }
import ../rope
import ../rules/belief { expected_beds }
import ../rules/game { Game, Task }
import ../rules/land { Boundary, Dike, Household, Line }
import ../season
import ../story/refusals { explain }
import ../story/units { beds }
import ./task_button { TaskButton }

data Guide { key title: Text, line: Line }

pub view Staking() {
  live guides = known_lines(season.now, rope.boundary)

  <div class="staking">
    <div class="choices boundaries" role="group" aria-label="Boundaries">
      for boundary in Boundary.all { <BoundaryButton boundary={boundary}/> }
    </div>
    <div class="guides">
      <i>
        if @guides.is_empty() {
          "Drag the rope on the map. You have no line to lay it on yet."
        } else {
          "Drag the rope, or lay it on"
        }
      </i>
      for guide in @guides {
        <button
          class="small"
          aria-pressed={guide.line == rope.line}
          on.click={rope.lay(guide.line)}
        >
          {guide.title}
        </button>
      }
    </div>
    for dike in Dike.all { <RopeEnd dike={dike}/> }
    <div class="previews">
      for household in rope.boundary.neighbors() { <PlotPreview household={household}/> }
    </div>
  </div>
}

fn known_lines(game: Game, boundary: Boundary) -> List<Guide> {
  heard = boundary.neighbors().filter(who => game.has_heard(who))
  var guides = heard.map(who => Guide {
    title: "{who.title}'s line",
    line: game.village.memory(who, boundary.edge),
  })

  if game.is_proved(boundary) {
    guides.push(Guide { title: "The old line", line: game.village.old_lines[boundary.edge] })
    if game.knows_of_loss() {
      guides.push(Guide {
        title: "The line that shares the loss",
        line: game.village.shared_line(boundary.edge),
      })
    }
  }

  guides
}

view BoundaryButton(boundary: Boundary) {
  live driven = Dike.all.count(dike => season.now.survey.stake(boundary, dike) is not none)

  <button
    class="plain"
    aria-label="Take the rope to the {boundary.title}"
    aria-pressed={boundary == rope.boundary}
    on.click={rope.carry_to(boundary)}
  >
    <span class="sides">
      for who in boundary.neighbors() { <i style.background-color={look(who).color}></i> }
    </span>
    {boundary.title}
    <small>
      if @driven == 2 { "✓ staked" } else { {@driven.with_noun("stake", "stakes")} }
    </small>
  </button>
}

view RopeEnd(dike: Dike) {
  live knot = rope.line.at(dike)
  live stake = season.now.survey.stake(rope.boundary, dike)
  live job = Task.stake(rope.boundary, dike, @knot)
  live verb = if @stake is none { "Drive" } else { "Move" }

  <div class="rope-end" data-dike={dike}>
    <label>
      <span>"Knot "<b>{@knot}</b></span>
      <input
        type="range"
        aria-label="Knot on the {dike.name} dike"
        min="0"
        max={season.now.village.bank.at(dike)}
        value={@knot}
        on.input={rope.move_end(dike, value)}
      />
    </label>
    <TaskButton job={@job}>
      if @stake == @knot { "The {dike.name} stake is in" } else { "{@verb} the {dike.name} stake" }
    </TaskButton>
    if season.now.survey.obstacle(rope.boundary, dike, @knot) is some(edge) {
      <small role="alert">{explain(:too_close(edge))}</small>
    }
  </div>
}

// What a neighbor would get if both stakes went where the rope is.
view PlotPreview(household: Household) {
  live game = season.now

  survey = @game.survey.with_line(rope.boundary, rope.line) else return
  hedging = if survey.has_plot(household) { "" } else { "about " }

  <p class="preview" style.border-color={look(household).color}>
    <b>"{household.title}: {hedging}{beds(survey.likely_beds(household))}"</b>
    <small>
      if @game.has_heard(household) {
        "expects {expected_beds(@game, household)}"
      } else {
        "not yet heard"
      }
    </small>
  </p>
}
