// What the player has learned, drawn where it lies.
import ../art/specimen { SpecimenDrawing }
import ../desk
import ../rules/finds { Find }
import ./layout { along_x, depth_y }

pub view Sign(find: Find) {
  <g
    class="sign"
    transform="translate({along_x(find.along)} {depth_y(find.depth)})"
    on.click={desk.show_plate(find.specimen)}
  >
    <g class="sprouting">
      <circle class="halo" cy="-29" r="33"/>
      <g transform="scale(0.54)"><SpecimenDrawing specimen={find.specimen}/></g>
    </g>
    <circle class="spot" r="4.5"/>
  </g>
}
