// The end of the story, which takes the workbench's place.
import ../art/people { Portrait, look }
import ../rules/ending { ending }
import ../rules/land { Boundary, Household }
import ../rules/trust { trust }
import ../season
import ../story/epilogue
import ../story/quarrels { gossip }
import ./daybook { Daybook }

pub view HarvestHome() {
  var is_reading = false
  live game = season.now
  live outcome = ending(@game.village, @game.survey)

  <article class="ending">
    <h2 tabindex="-1" autofocus>{epilogue.title(@outcome)}</h2>
    <p class="tale">{epilogue.tale(@game, @outcome)}</p>
    <p class="reckoning">{epilogue.reckoning(@game)}</p>
    if epilogue.charity(@game) is some(gifts) { <p class="gifts">{gifts}</p> }
    <ul>
      for household in reverse Household.all {
        <li>
          <Portrait who={look(household)} trust={trust(@game, household)}/>
          <p><b>{household.title}</b>" {epilogue.fate(@game, household)}"</p>
        </li>
      }
    </ul>
    <div class="aftermath">
      for boundary in reverse Boundary.all {
        <p>
          <b>"{gossip(boundary).name}: {@game.standing(boundary).title}."</b>
          " {epilogue.aftermath(@game, boundary)}"
        </p>
      }
    </div>
    <p class="tale">{epilogue.farewell(@game)}</p>
    <footer>
      <button class="link" aria-expanded={@is_reading} on.click={@is_reading = not @is_reading}>
        "Nebet's daybook"
      </button>
    </footer>
    // Taking the focus scrolls it into view.
    if @is_reading { <div tabindex="-1" autofocus><Daybook/></div> }
  </article>
}
