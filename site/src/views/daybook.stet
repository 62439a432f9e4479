// Nebet's latest remark, and the whole of her daybook.
import ../art/people { Portrait, nebet }
import ../season
import ../story/narration { remark, speeches }

pub view LatestRemark() {
  live game = season.now

  <aside class="remark" aria-label="Nebet, the naturalist">
    <Portrait who={nebet} trust={70}/>
    <div role="status">
      if @game.daybook.last() is some(entry) {
        <p key={@game.daybook.size}>{remark(@game, entry)}</p>
      }
    </div>
  </aside>
}

pub view Daybook() {
  live game = season.now

  <div class="daybook" tabindex="0" follow={@game.daybook.size}>
    for index, entry in @game.daybook key index {
      if entry.event == :dawned { <h3>"Morning {entry.morning}"</h3> }
      for said in speeches(@game, index) key said.speaker {
        <p><b>"{said.speaker.title}: "</b>"“{said.words}”"</p>
      }
      <p><i>{remark(@game, entry)}</i></p>
    }
  </div>
}
