// The silt, which pales and cracks from the desert down as it dries.
import random
import ../rules/game { Morning }
import ../rules/harvest { moisture }
import ../rules/land { Household, Line }
import ./layout { band_path, desert_y }

const cracks = crack_path()
const puddles = [(170, 290, 62), (610, 335, 74), (300, 440, 44), (660, 560, 40), (150, 660, 30)]

pub view Mud(bank: Line, morning: Morning) {
  live outline = band_path(Line { north: 0, south: 0 }, bank)
  live dryness = Household.all.map(household => 100 - moisture(household, morning))

  <defs>
    <linearGradient id="silt" x1="0" y1="1" x2="0" y2="0">
      for band, dry in @dryness key band {
        <stop offset="{8 + band * 17}%" stop-color="hsl({24 + dry / 4} 30% {25 + dry * 3 / 4}%)"/>
      }
    </linearGradient>
    <linearGradient id="crust" x1="0" y1="1" x2="0" y2="0">
      for band, dry in @dryness key band {
        <stop offset="{8 + band * 17}%" stop-color="#24150a" stop-opacity="{max(0, dry - 6) * 2}%"/>
      }
    </linearGradient>
    <pattern
      id="ripples"
      width="130"
      height="74"
      patternUnits="userSpaceOnUse"
      patternTransform="rotate(-7)"
    >
      <path
        class="ripple"
        d="M6 14q12-5 24 0t24 0M16 22q10-4 20 0M72 50q12-5 24 0t24 0M88 58q9-4 18 0M90 12h1M34 54h1M52 66h1M112 28h1"
      />
    </pattern>
    <clipPath id="land"><path d={@outline}/></clipPath>
  </defs>
  <path d={@outline} fill="url(#silt)"/>
  <path d={@outline} fill="url(#ripples)"/>
  <path class="cracks" d={cracks} stroke="url(#crust)" clip-path="url(#land)"/>
  for index, (x, y, size) in puddles key index {
    radius = max(0, size - 10 * (morning - 1))
    <g class="puddle">
      <ellipse cx={x} cy={y} rx={radius} ry={radius / 6}/>
      <ellipse cx={x + radius / 2} cy={y + radius / 6} rx={radius * 2 / 3} ry={radius / 8}/>
    </g>
  }
}

// A honeycomb with its corners knocked out of place. It's the same in every flood, so that nobody
// can take a crack for evidence.
fn crack_path() -> Text {
  var path = ""
  for row in 0..24 {
    for column in 0..36 {
      path.add("M{corner(row, column + 1)}L{corner(row, column)}")
      if (row + column) % 2 == 0 { path.add("L{corner(row + 1, column)}") }
    }
  }

  path
}

fn corner(row: Int, column: Int) -> Text {
  var rng = random.stream(row, column)
  lift = if (row + column) % 2 == 0 { 8 } else { 0 }
  "{40 + column * 20 + rng.between(-7, 7)} {desert_y + 12 - row * 30 - lift + rng.between(-8, 8)}"
}
