// The five quarrels: what each is about, how it stands, and what can be done about it.
import ../art/people { look }
import ../desk
import ../rules/game { Game }
import ../rules/harvest { moisture, seedbed }
import ../rules/land { Boundary, Side }
import ../rules/quarrel { ruling_in }
import ../rules/shelf { plates }
import ../season
import ../story/captions { caption, numerals }
import ../story/narration { answers_to_ruling }
import ../story/quarrels { gossip }
import ./task_button { TaskButton }

pub view Settling() {
  <div class="choices quarrels" role="group" aria-label="Old quarrels">
    for boundary in Boundary.all { <QuarrelButton boundary={boundary}/> }
  </div>
  <Quarrel boundary={desk.quarrel} key={desk.quarrel}/>
}

view QuarrelButton(boundary: Boundary) {
  live standing = season.now.standing(boundary)

  <button
    class="plain"
    aria-label="The {boundary.title}'s quarrel"
    aria-pressed={boundary == desk.quarrel}
    on.click={desk.take_up_quarrel(boundary)}
  >
    {boundary.title}
    <small data-standing={@standing}>{@standing.title}</small>
  </button>
}

view Quarrel(boundary: Boundary) {
  live standing = season.now.standing(boundary)

  <article class="quarrel" tabindex="-1">
    <header>
      <h3>{gossip(boundary).name}</h3>
      <span data-standing={@standing}>{@standing.title}</span>
    </header>
    <p class="muted">{gossip(boundary).about}</p>
    <Digging boundary={boundary}/>
    if @standing == :open { <Rulings boundary={boundary}/> } else { <Answers boundary={boundary}/> }
  </article>
}

view Digging(boundary: Boundary) {
  live game = season.now

  <div class="digging">
    if @game.has_dug(boundary) {
      for index, plate in plates(@game) key index {
        if plate is :relic(story, _) and story.boundary == boundary {
          <p>
            "Dug up here: "
            <button class="link" on.click={desk.show_plate(plate)}>
              "{caption(plate).name}, plate {numerals[index]}"
            </button>
          </p>
        }
      }
    } else {
      <TaskButton
        job={:dig(boundary)}
        aria-label="Dig along the {boundary.title}"
        aria-describedby="dig-advice"
      >
        "Dig"
      </TaskButton>
      <p id="dig-advice">
        if not @game.is_proved(boundary) {
          "Prove the {boundary.title}, and you'll know where to dig."
        } else if resowing(@game, boundary) is some(warning) {
          <strong>{warning}</strong>
        } else {
          "Nothing is sown beside this line, so a dig spoils nothing."
        }
      </p>
    }
  </div>
}

fn resowing(game: Game, boundary: Boundary) -> Text? {
  sown = boundary.neighbors().filter(who => game.survey.has_plot(who))
  if sown.is_empty() { return none }
  plots = sown.map(who => {
    (then, today) = (seedbed(game, who), moisture(who, game.morning))
    change: Text = if today == then { "still {today}%" } else { "from {then}% to {today}%" }
    "{who.title}'s plot ({change} damp)"
  })

  "Digging means sowing again on {plots.join(" and ")}."
}

view Rulings(boundary: Boundary) {
  live unheard = boundary.neighbors().filter(who => not season.now.has_heard(who))

  <div class="rulings">
    for side in Side.all {
      <TaskButton job={:rule(boundary, side)} is_risky={true}>
        "Rule against {boundary.neighbor(side).title}"
      </TaskButton>
    }
    <small>
      if @unheard.is_empty() {
        "A ruling is for good. A right one makes peace, and a wrong one embitters."
      } else {
        "Hear {@unheard.map(who => who.title).join(" and ")} before you rule."
      }
    </small>
  </div>
}

// What the two said when they were given the ruling.
view Answers(boundary: Boundary) {
  ruling = ruling_in(season.now.daybook, boundary) else return

  <div class="answers" role="status">
    for said in answers_to_ruling(ruling) key said.speaker {
      <blockquote style.border-color={look(said.speaker).color}>
        <b>"{said.speaker.title}: "</b>"“{said.words}”"
      </blockquote>
    }
  </div>
}
