// What the player has learned, drawn where it lies.
import ../art/specimen { SpecimenDrawing }
import ../desk
import ../rules/finds { Find }
import ../rules/land { Boundary, bank_edge }
import ../season
import ./layout { along_x, band_path, depth_y, line_path }

// A sign stands in a pale disc, whose center is a little above its spot.
pub const halo_radius = 33
pub const halo_lift = 29

pub view Sign(find: Find) {
  <g
    class="sign"
    role="presentation"
    transform="translate({along_x(find.along)} {depth_y(find.depth)})"
    on.click={desk.show_plate(:sign(find))}
  >
    <g class="sprouting">
      <circle class="halo" cy={-halo_lift} r={halo_radius}/>
      <g transform="scale(0.54)"><SpecimenDrawing specimen={find.specimen}/></g>
    </g>
    <circle class="spot" r="4.5"/>
  </g>
}

// The old lines that have been proved. Once the season is over, there's no need to hide the rest.
pub view OldLines() {
  live game = season.now

  for boundary in Boundary.all {
    if @game.is_proved(boundary) or @game.is_over {
      <path
        class="old-line"
        data-line={boundary}
        d={line_path(@game.village.old_lines[boundary.edge])}
      />
    }
  }
}

pub view LostStrip() {
  live village = season.now.village

  <path class="lost-strip" d={band_path(@village.bank, @village.old_lines[bank_edge])}/>
  <text class="lost" x={along_x(5)} y={depth_y(@village.bank.depth(5)) - 22}>
    "Taken by the river: {@village.lost_beds()} beds"
  </text>
}
