// The plants. Each grows from the origin, and is about 100 units tall.
import ./ink { ink }

const leaf = "#8fb566"
const dark_leaf = "#5f9150"

view Blade(
  x: Int = 0,
  y: Int = 0,
  turn: Int,
  length: Int,
  breadth: Int = 4,
  color: Literal = leaf,
) {
  <path
    transform="translate({x} {y}) rotate({turn}) scale({if turn < 0 { -1 } else { 1 }} 1)"
    d="M0 0Q{-breadth - length / 8} {-length / 2} 0 {-length}Q{breadth - length / 8} {-length / 2} 0 0Z"
    fill={color}
  />
}

// A line of color with an inked edge.
pub view Stem(d: Str, color: Literal = leaf, thickness: F64 = 1.8) {
  <path d={d} fill="none" stroke-width={thickness + 1.6}/>
  <path d={d} fill="none" stroke={color} stroke-width={thickness}/>
}

pub view Acacia() {
  <Stem d="M0 0L-2-22 3-44-2-62 1-74" color="#b98a52"/>
  <path d="M-2-22l-15 3 15-6ZM3-44l16 2-16-5ZM-2-60l-14 1 14-4ZM0-32l13 4-13-7Z" fill="#fffaf0"/>
  for index, (y, turn) in [(-22, 72), (-36, -68), (-52, 52), (-64, -48), (-73, 8)] key index {
    <g transform="translate(0 {y}) rotate({turn})" stroke-width="0.6">
      <path d="M0 0V-37"/>
      for pair in 0..7 {
        for side in [-1, 1] {
          <ellipse
            cx={side * 5}
            rx="4.6"
            ry="1.9"
            transform="translate(0 {-10 - pair * 4}) rotate({side * -24})"
            fill={leaf}
          />
        }
      }
    </g>
  }
}

pub view Halfa() {
  for turn in [-14, 3, 17] {
    <g transform="rotate({turn})">
      <Stem d="M0 0V-76" color="#d8c47c" thickness={1.0}/>
      for spikelet in 0..12 {
        <Blade
          y={-72 - spikelet * 2}
          turn={if spikelet % 2 == 0 { 26 } else { -26 }}
          length={11}
          breadth={3}
          color="#e6cf8b"
        />
      }
    </g>
  }
  for index, turn in [-68, 66, -52, 50, -37, 36, -24, 25, -9, 10] key index {
    <Blade
      x={turn / 9}
      turn={turn}
      length={48 + index * 3}
      color={if index % 3 == 0 { dark_leaf } else { "#b0c07a" }}
    />
  }
}

pub view Flax() {
  for index, (turn, tall) in [(-21, 76), (22, 68), (1, 94)] key index {
    <g transform="rotate({turn})">
      <Stem d="M0 0V{-tall}" thickness={1.2}/>
      for node in 2..tall / 9 {
        <Blade y={-node * 8} turn={if node % 2 == 0 { 30 } else { -30 }} length={16} breadth={3}/>
      }
      <g transform="translate(0 {-tall})">
        for petal in 0..5 {
          <g transform="rotate({petal * 72})">
            <path d="M0 0C-12-9-6-16 0-15C6-16 12-9 0 0Z" fill="#9dbcf0"/>
            <path d="M0 0V-9M0 0L-3-8M0 0L3-8" stroke="#3f5fa8" stroke-width="0.5"/>
          </g>
        }
        <circle r="2.4" fill="#f3d45c"/>
      </g>
    </g>
  }
}

pub view Poppy() {
  <Stem d="M0 0Q-8-40-10-76M1 0Q8-30 20-62Q28-78 34-60" thickness={1.3}/>
  <ellipse cx="35" cy="-53" rx="5" ry="8" fill={leaf}/>
  for turn in [-66, 62, -32, 34] {
    <g transform="rotate({turn})">
      <path
        d="M0 0L-2-12-9-19-3-19-10-30-3-28-6-39-2-37 0-47 2-37 6-39 3-28 10-30 3-19 9-19 2-12Z"
        fill={if turn.abs() > 50 { dark_leaf } else { leaf }}
      />
      <path d="M0-4V-38" stroke-width="0.5"/>
    </g>
  }
  <g transform="translate(-10 -76) rotate(-8)">
    <path d="M0 0C-30-6-24-32-8-28Q0-35 8-28C24-32 30-6 0 0Z" fill="#c2361f"/>
    <ellipse cy="-16" rx="8" ry="6" fill={ink}/>
    <circle cy="-17" r="3.5" fill={leaf}/>
    <path d="M0 2C-16 2-24-8-23-18Q-10-18 0-10Q10-18 23-18C24-8 16 2 0 2Z" fill="#ea5a38"/>
    <path d="M0 1V-10M-3 0L-13-11M3 0L13-11" stroke-width="0.5"/>
  </g>
}

pub view Sedge() {
  for index, turn in [-58, 56, -36, 40, -16] key index {
    <Blade turn={turn} length={50 + index * 3} color={dark_leaf}/>
  }
  for index, (lean, tall) in [(20, 56), (-3, 80)] key index {
    <g transform="rotate({lean}) translate(0 {-tall})">
      <Stem d="M0 0V{tall}"/>
      <Blade turn={-88} length={32} breadth={3}/>
      <Blade turn={84} length={28} breadth={3}/>
      for ray in [-52, -18, 18, 52] {
        <g transform="rotate({ray})" stroke-width="0.6">
          <path d="M0 0V-15"/>
          for turn in [-32, 32, 0] {
            <Blade y={-14} turn={turn} length={12} breadth={3} color="#d08a4a"/>
          }
        </g>
      }
    </g>
  }
}

pub view Tamarisk() {
  <Stem
    d="M4-38Q-14-52-30-74M6-48Q26-58 40-76M6-50Q2-74 8-94M-14-55L-44-52M24-60L48-50"
    color="#a5795a"
    thickness={2.6}
  />
  <path d="M-9 0Q-2-24 1-52L10-53Q8-24 9 0Z" fill="#a5795a"/>
  for index, (x, y) in [(-30, -74), (40, -76), (8, -94), (-44, -52), (48, -50), (4, -72)]
      key index {
    for turn in [-150, 150, -105, 105, -55, 55] {
      <Blade
        x={x}
        y={y}
        turn={turn}
        length={17}
        breadth={3}
        color={if turn.abs() < 60 { "#e8b5ae" } else { "#a9bd98" }}
      />
    }
  }
  <Stem d="M-5-19L9-21M-4-23L9-25M9-22Q22-20 24-1" color="#ecd9a0"/>
}
