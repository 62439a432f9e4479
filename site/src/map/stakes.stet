// The stakes that are in, and the rope that shows where the next would go.
import ../desk
import ../rope
import ../rules/land { Boundary, Dike }
import ../season
import ./layout { dike_x, knot_y, line_path }

pub view Stakes(boundary: Boundary) {
  live survey = season.now.survey

  fn pick_up() {
    desk.turn_to(:stake)
    rope.carry_to(boundary)
  }

  <g class="stakes" role="presentation" on.click={pick_up()}>
    if @survey.line(boundary.edge) is some(line) {
      <path class="ridge" d={line_path(line)}/>
      <path class="cord" d={line_path(line)}/>
    }
    for dike in Dike.all {
      knot = @survey.stake(boundary, dike) else continue
      <g class="stake" transform="translate({dike_x(dike)} {knot_y(knot)})">
        <path key={knot} d="M0 5L-5-5V-24H-7V-29H7V-24H5V-5ZM-5-10L5-12M-5-15L5-17"/>
      </g>
    }
  </g>
}

// The empty move handlers keep hold of the pointer. The map itself follows the drag.
pub view Rope() {
  <g
    class="rope"
    on.pointerdown={if event.button == 0 { rope.grab(none, event.client_y) }}
    on.pointermove={}
  >
    <path class="reach" d={line_path(rope.line)}/>
    <path class="shadow" d={line_path(rope.line)}/>
    <path class="strand" d={line_path(rope.line)}/>
    <path class="knotted" d={line_path(rope.line)}/>
  </g>
  for dike in Dike.all {
    <g
      class="handle"
      transform="translate({dike_x(dike)} {knot_y(rope.line.at(dike))})"
      on.pointerdown={if event.button == 0 { rope.grab(dike, event.client_y) }}
      on.pointermove={}
    >
      outward = if dike == :north { -24 } else { 24 }
      <circle class="reach" cx={outward} r="28"/>
      <circle class="knob" cx={outward} r="19"/>
      <text x={outward} y="7">{rope.line.at(dike)}</text>
    </g>
  }
}
