// What surrounds the fields. As in a tomb painting, the ground is seen from above and whatever
// stands on it is seen from the side.
import ../rules/land { Dike, Line }
import ./layout { desert_y, dike_x, height, knot_y, line_path, width }

pub view River() {
  <defs>
    <pattern id="water" width="28" height="18" patternUnits="userSpaceOnUse">
      <path d="M-7 5l7 7 7-7 7 7 7-7 7 7 7-7" fill="none" stroke="#1b5673" stroke-width="1.6"/>
    </pattern>
  </defs>
  <rect width={width} height="300" fill="#2f7896"/>
  <rect width={width} height="300" fill="url(#water)"/>
  <g class="painted">
    <g transform="translate(400 72)">
      <path d="M0-4V-62M-30-58H30M-32-22H32M0-62L-58-16M0-62L58-16M44-26L70 12" fill="none"/>
      <path d="M-28-58H28Q36-40 30-22H-30Q-22-40-28-58Z" fill="#f7efdc"/>
      <path d="M-72-26Q-50-6 0-7T72-26Q62 9 0 9T-72-26Z" fill="#d9a648"/>
      <path d="M-48-13l-4 11M-24-8l-2 15M0-7V9M24-8l2 15M48-13l4 11" fill="none"/>
    </g>
    <Fish x={70} y={40}/>
    <Fish x={262} y={26}/>
    <Fish x={566} y={34}/>
    <Fish x={748} y={24}/>
  </g>
}

view Fish(x: Int, y: Int) {
  <g transform="translate({x} {y})" opacity="0.85">
    <path d="M-9-7L-4-14 12-11 11-3M14 0l12-8v16ZM2 7l8 6 1-9" fill="#d98b6a"/>
    <path d="M-21 0Q-4-17 17 0Q-4 17-21 0Z" fill="#b5d3cd"/>
    <path d="M-9-6q4 6 0 12M-15-1h1" fill="none"/>
  </g>
}

pub view Shore(bank: Line) {
  <path class="shore" d={line_path(bank)}/>
  for dike in Dike.all { <DikeBank dike={dike} knots={bank.at(dike)}/> }
}

// A dike doubles as the map's scale, with a tick for every knot.
view DikeBank(dike: Dike, knots: Int) {
  live outward = if dike == :north { -1 } else { 1 }
  live x = dike_x(dike)
  live top = knot_y(knots)

  <path
    class="dike"
    d="M{@x} {desert_y}V{@top - 4}q0-14 {@outward * 16}-14h{@outward * 36}V{desert_y}Z"
  />
  for knot in 1..=knots {
    <path class="tick" d="M{@x} {knot_y(knot)}h{@outward * if knot % 5 == 0 { 12 } else { 6 }}"/>
    if knot % 10 == 0 {
      <text class="knots" x={@x + @outward * 33} y={knot_y(knot) + 6}>{knot}</text>
    }
  }
  <g class="painted" transform="translate({@x + @outward * 26} {@top - 14})">
    for lean in [-20, 20, 0] {
      <g transform="rotate({lean})">
        <path d="M-1 0V-34L-10-47Q0-56 10-47L1-34V0Z" fill="#7fae62"/>
      </g>
    }
  </g>
}

pub view Desert() {
  <rect y={desert_y} width={width} height={height - desert_y} fill="#e6c88c"/>
  <path class="tick" d="M0 {desert_y}H{width}"/>
  <g class="painted" transform="translate(0 {height - 10})">
    for x in [138, 318, 486, 664] { <Palm x={x}/> }
    for index, x in [190, 262, 366, 436, 540, 612] key index {
      <House x={x} tall={32 + index * 7 % 15}/>
    }
  </g>
  <text class="compass" x="10" y={desert_y + 26}>"North dike"</text>
  <text class="compass" x={width - 10} y={desert_y + 26} text-anchor="end">"South dike"</text>
}

view House(x: Int, tall: Int) {
  <g transform="translate({x} 0)">
    <path d="M4 {-tall}v-11l17 11" fill="#b98d57"/>
    <path d="M-30 0L-27 {-tall}H27L30 0Z" fill="#f3e3bd"/>
    <path d="M-17 0V-20H-5V0Z" fill="#a8402a"/>
    <path d="M-20-21H-2M8 {9 - tall}v7m5-7v7m5-7v7M-29 {-tall}H29" fill="none"/>
  </g>
}

view Palm(x: Int) {
  <g transform="translate({x} -44)">
    <path d="M-2 0L-4 44H4L2 0Z" fill="#9a6a3c"/>
    for turn in [-105, 105, -65, 65, -24, 24] {
      <path d="M0 0Q-7-13 0-25Q7-13 0 0Z" transform="rotate({turn})" fill="#5c8d50"/>
    }
  </g>
}
