// The specimen plates beside the map, and the one that's been picked up for a closer look.
import widgets/dialog
import ../art/cutaway { Cutaway }
import ../desk
import ../rules/finds { Find, Specimen }
import ../season
import ../story/narration { distance }
import ../story/specimens { buried, cover, field_note, label, whereabouts }

const numerals = ["I", "II", "III", "IV", "V", "VI", "VII", "VIII", "IX", "X", "XI"]

pub view Plates() {
  live finds = season.now.finds()

  <section class="plates" aria-label="Specimen plates">
    <h2>"Plates " <small>"{@finds.size} of {Specimen.all.size}"</small></h2>
    // A new key brings the shelf back to its start, where the newest plate is.
    <div class="shelf" key={@finds.size}>
      for index, find in reverse @finds { <Thumbnail find={find} numeral={numerals[index]}/> }
      if @finds.size < Specimen.all.size and not season.now.is_over {
        <p class="blank">"The mud has more to say. Give it a morning or two."</p>
      }
    </div>
  </section>
  for index, find in @finds {
    if desk.open_plate == find.specimen { <Plate find={find} numeral={numerals[index]}/> }
  }
}

view Thumbnail(find: Find, numeral: Str) {
  <button
    class="plain thumbnail"
    aria-label="Plate {numeral}: {label(find.specimen).name}"
    on.click={desk.show_plate(find.specimen)}
  >
    <span class="numeral">"Pl. {numeral}"</span>
    if find.morning == season.now.morning and not season.now.is_over {
      <span class="new">"new"</span>
    }
    <Cutaway specimen={find.specimen}/>
    <b>{label(find.specimen).name}</b>
    <i>{label(find.specimen).latin}</i>
  </button>
}

view Plate(find: Find, numeral: Str) {
  <dialog.Dialog class="plate" aria-label="Plate {numeral}" on.close={desk.show_plate(none)}>
    <div class="spread">
      <figure>
        <Cutaway specimen={find.specimen}/>
        <ol type="a">
          <li>{label(find.specimen).feature}</li>
          <li>{cover(find.specimen)}</li>
          <li>{buried(find.specimen.edge)}</li>
        </ol>
      </figure>
      <div class="stack">
        <hgroup>
          <p>"Plate {numeral}"</p>
          <h3>{label(find.specimen).name}</h3>
          <p><i>{label(find.specimen).latin}</i></p>
        </hgroup>
        <p class="note">{field_note(find.specimen)}</p>
        <p class="found">{whereabouts(find)}</p>
        if season.now.is_measured(find) { <p>"Measured at {distance(find)} from the desert."</p> }
        <button on.click={desk.show_plate(none)}>"Put it back"</button>
      </div>
    </div>
  </dialog.Dialog>
}
