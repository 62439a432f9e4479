// Visiting a household: its story, its trust, and what can be said to it.
import widgets/menus { Popover }
import ../art/people { Portrait, look }
import ../desk
import ../rules/land { Household }
import ../rules/trust { reasons, trust, willing_trust }
import ../season
import ../story/families { family, family_after }
import ../story/narration { speeches }
import ../story/units { beds }
import ./task_button { TaskButton }

pub view Hearing() {
  <div class="choices doors" role="group" aria-label="Households">
    for household in Household.all {
      <button
        class="plain"
        aria-label="Visit {household.title}"
        aria-pressed={household == desk.household}
        on.click={desk.visit(household)}
      >
        <Portrait who={look(household)} trust={trust(season.now, household)}/>
        <span>
          {household.title} if season.now.has_heard(household) { " ✓" }
        </span>
      </button>
    }
  </div>
  <Visit household={desk.household} key={desk.household}/>
}

view Visit(household: Household) {
  live game = season.now
  live talk = List.filled_by(@game.daybook.size, index => speeches(@game, index)).flatten()

  <article class="visit">
    <header>
      <h3>"{household.title}, {family(household).trade}"</h3>
      <TrustCard household={household}/>
    </header>
    <p class="muted">{family_after(@game.daybook, household).about}</p>
    if @talk.last_where(said => said.speaker == household) is some(said) {
      <blockquote role="status" style.border-color={look(household).color}>
        "“{said.words}”"
      </blockquote>
    }
    <footer tabindex="-1">
      if @game.has_heard(household) {
        <FollowUps household={household}/>
      } else {
        <TaskButton job={:hear(household)}>"Hear {household.title}"</TaskButton>
      }
    </footer>
  </article>
}

view FollowUps(household: Household) {
  live game = season.now
  live share = beds(@game.village.share_of_loss(household))

  <p class="memory">"Remembers {beds(@game.village.remembered_beds(household))}."</p>
  if not @game.has_challenged(household) {
    <TaskButton job={:challenge(household)} is_risky={true}>"Call it a lie"</TaskButton>
  }
  if @game.has_agreed(household) {
    <p>"Agreed to give up {@share}."</p>
  } else if @game.knows_of_loss() {
    <TaskButton job={:ask_to_share(household)}>"Ask to give up {@share}"</TaskButton>
  }
}

view TrustCard(household: Household) {
  <Popover class="link" popup_label="Reasons for {household.title}'s trust">
    view label() { "Trust {trust(season.now, household)}" }
    <ul class="reasons">
      for reason in reasons(season.now, household) {
        <li>
          "{reason.cause.label} "
          <b>
            if reason.points > 0 { "+" } "{reason.points}"
          </b>
        </li>
      }
    </ul>
    <small>"At {willing_trust}, anyone with nothing to hide will do as you ask."</small>
  </Popover>
}
