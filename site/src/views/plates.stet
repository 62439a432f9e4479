// The specimen plates beside the map, and the one that's been picked up for a closer look.
import widgets/dialog
import ../art/cutaway { Cutaway }
import ../desk
import ../rules/finds { Specimen }
import ../rules/shelf { Plate, plates, plates_a_flood }
import ../season
import ../story/captions { caption, numerals }
import ../story/units { distance }

pub view Plates() {
  live shelf = plates(season.now)

  <section class="plates" aria-label="Specimen plates">
    <h2>"Plates " <small>"{@shelf.size} of {plates_a_flood}"</small></h2>
    // A new key brings the shelf back to its start, where the newest plate is.
    <div class="shelf" key={@shelf.size}>
      for index, plate in reverse @shelf key index {
        <Thumbnail plate={plate} numeral={numerals[index]}/>
      }
      if @shelf.size < plates_a_flood and not season.now.is_over {
        <p class="blank">
          if season.now.finds().size < Specimen.all.size {
            "The mud has more to say. Give it a morning or two."
          } else {
            "Nothing more will come up unless you dig for it."
          }
        </p>
      }
    </div>
  </section>
  for index, plate in @shelf key index {
    if desk.open_plate == plate { <OpenPlate plate={plate} numeral={numerals[index]}/> }
  }
}

view Thumbnail(plate: Plate, numeral: Str) {
  live words = caption(plate)

  <button
    class="plain thumbnail"
    aria-label="Plate {numeral}: {@words.name}"
    on.click={desk.show_plate(plate)}
  >
    <span class="numeral">"Pl. {numeral}"</span>
    if plate.drawn_on() == season.now.morning and not season.now.is_over {
      <span class="new">"new"</span>
    }
    <Cutaway plate={plate}/>
    <b>{@words.name}</b>
    <i>{@words.latin}</i>
  </button>
}

view OpenPlate(plate: Plate, numeral: Str) {
  live words = caption(plate)

  <dialog.Dialog class="plate" aria-label="Plate {numeral}" on.close={desk.show_plate(none)}>
    // The focus starts here, or the plate would open scrolled down to its only button.
    <div class="spread" tabindex="-1" autofocus>
      <figure>
        <Cutaway plate={plate}/>
        <ol type="a">
          for part in @words.parts { <li>{part}</li> }
        </ol>
      </figure>
      <div class="stack">
        <hgroup>
          <p>"Plate {numeral}"</p>
          <h3>{@words.name}</h3>
          <p><i>{@words.latin}</i></p>
        </hgroup>
        <p class="note">{@words.note}</p>
        <p class="found">{@words.whereabouts}</p>
        if plate is :sign(find) and season.now.is_measured(find) {
          <p>"Measured at {distance(find)} from the desert."</p>
        }
        <button on.click={desk.show_plate(none)}>"Put it back"</button>
      </div>
    </div>
  </dialog.Dialog>
}
