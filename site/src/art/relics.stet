// The things that are dug up. Each has been stood on the origin, and is about 100 units tall.
import ../rules/quarrel { Story }
import ./ink { ink }
import ./plants { Stem }

const clay = "#d08a5a"
const pale_clay = "#e3c08e"
const copper = "#d9803f"
const wood = "#b98a52"
const cord = "#ecd9a0"
const linen = "#fffaf0"
const hollow = "#4a3522"

pub view RelicDrawing(story: Story) {
  <g
    data-relic={story}
    stroke={ink}
    stroke-width="0.8"
    stroke-linejoin="round"
    stroke-linecap="round"
  >
    match story {
      :smoke_pot => <SmokePot/>
      :ox_bell => <OxBell/>
      :whorl => <Whorl/>
      :letter => <Letter/>
      :crocodile => <Crocodile/>
      :purse => <Purse/>
      :sluice_board => <SluiceBoard/>
      :beer_jar => <BeerJar/>
      :tally => <Tally/>
      :flask => <Flask/>
    }
  </g>
}

// Water, a loaf, a reed, a mouth and a house.
const glyphs = [
  "M-3 1l1.5-2 1.5 2 1.5-2 1.5 2",
  "M-3 2a3 4 0 0 1 6 0Z",
  "M-1 3V-3q4 2 0 4",
  "M-3 0q3-3 6 0q-3 3-6 0",
  "M-1 2H-3V-2H3V2H1",
]

view Writing(x: Int, y: Int, length: Int, start: Int = 0) {
  for sign in 0..length {
    <path
      d={glyphs[(start + sign) % glyphs.size]}
      transform="translate({x + sign * 8} {y})"
      fill="none"
    />
  }
}

view Ring(x: Int, y: Int) {
  <Stem d="M{x - 5} {y}a5 4 0 1 0 10 0a5 4 0 1 0-10 0" color={copper}/>
}

view FerrymansKnot(x: Int, y: Int) {
  <g transform="translate({x} {y})">
    <Stem d="M0 0C-20-16-22 8 0 0M0 0Q-8 8-10 20" color={cord}/>
    <Stem d="M-3-4L-1 4M1-4L3 4" color={cord} thickness={2.4}/>
  </g>
}

view SmokePot() {
  for turn in [-26, 24, -12, 12, 0] {
    <g transform="translate(0 -34) rotate({turn})">
      <path d="M-2-46l-7-3 7 7ZM2-36l7-3-7 7Z" fill={linen}/>
      <path d="M-2 0V-54L2-60V0Z" fill={wood}/>
      <path d="M-2-54L2-60V-55L-2-51Z" fill={linen} stroke-width="0.4"/>
    </g>
  }
  <path d="M24-36L50-46 53-39 28-16Z" fill={clay}/>
  <Stem d="M-24-40C-50-44-48-14-27-16" color={clay} thickness={4.0}/>
  <path d="M-16 0C-38-12-36-38-17-46L-21-53H21L17-46C36-38 38-12 16 0Z" fill={clay}/>
  <path d="M-21-53H21L17-46 14-36Q11-32 10-43H2Q0-28-4-43L-17-46Z" fill="#f2c548"/>
  for hole in -2..=2 {
    <circle cx={hole * 10} cy={-18 - hole * hole} r="2" fill={hollow}/>
  }
}

view OxBell() {
  for fiber in -3..=3 {
    <Stem d="M{fiber * 2 - 26} -60l{fiber * 3} {fiber * fiber - 24}" color={cord}/>
  }
  <path d="M-40 0Q-32-20-34-62L-30-58-26-64-22-58-18-62Q-20-20-12 0Z" fill={wood}/>
  <path d="M-28-48V-30M-24-24V-8" stroke-width="0.5"/>
  <Stem d="M-35-48Q-10-50 20-58C34-78 8-86-18-54" color="#8a5a30" thickness={4.0}/>
  <g transform="translate(20 -58) rotate(-8)">
    <circle cy="49" r="6" fill={hollow}/>
    <path d="M-9 0H9Q14 30 24 46H-24Q-14 30-9 0Z" fill={copper}/>
    <path d="M-20 38H20L24 46H-24Z" fill="#6fae96"/>
    <path d="M0 32V20M0 20q-5-3 0-12q5 9 0 12" fill={cord}/>
  </g>
  <path d="M22-66l10-6M23-64l12-1M21-68l5-10" stroke="#b5401f"/>
}

view Whorl() {
  <circle cx="-4" cy="-37" r="37" fill={clay}/>
  <circle cx="-4" cy="-37" r="22" fill={pale_clay}/>
  for sign in 0..18 {
    <g transform="translate(-4 -37) rotate({sign * 20})">
      <Writing x={0} y={-29} length={1} start={sign}/>
    </g>
  }
  <circle cx="-4" cy="-37" r="7" fill={hollow}/>
  <Stem d="M-3-38L18-72C4-108 58-104 42-80Q34-72 18-72Q50-58 48-22" color={cord} thickness={4.0}/>
  <Stem d="M11-73L21-66M14-77L24-70" color={cord} thickness={3.4}/>
  <path d="M48-20l-4 9M48-20v10M48-20l4 9" fill="none"/>
}

view Letter() {
  for thread in -2..=2 {
    <Stem
      d="M26-42Q{40 + thread * 2} -60 {34 + thread * 7} {thread * thread * 2 - 94}"
      color={linen}
      thickness={0.9}
    />
  }
  <path
    d="M-22 0Q-36-2-32-36L-27-42-32-48Q-34-82-20-82H20Q34-82 32-48L27-42 32-36Q36-2 22 0Z"
    fill={pale_clay}
  />
  <Stem d="M-27-43Q0-39 27-43M-27-41Q0-36 27-41" color={linen} thickness={1.0}/>
  <Writing x={-20} y={-70} length={6}/>
  <Writing x={-16} y={-57} length={5} start={3}/>
  <circle cy="-19" r="12" fill="#97bdf5"/>
  <path d="M0-28V-10M-5-24H5M0-22q-7 5 0 10q7-5 0-10" fill={linen}/>
}

view Crocodile() {
  <g transform="translate(-5 -12) rotate(-14)">
    <path d="M-22-22L-26-8H-34V-5H-20L-12-22Z" fill="#7f9c6a"/>
    <path
      d="M-4-46L-9-52-13-46-18-51-22-45Q-30-56-37-42L-58-38Q-64-44-66-36V-28L-30-20H-3L-9-28-1-35Z"
      fill="#9bb57f"
    />
    <path d="M-64-32l3 4 3-4 3 4 3-4 3 4 3-4 3 4 3-4 3 4 3-4Z" fill={linen} stroke-width="0.5"/>
    <circle cx="-30" cy="-44" r="2.6" fill="#e6b542"/>
  </g>
  <g transform="translate(5 -2) rotate(4)">
    <path d="M18-24L16-5H8V-2H23L30-24Z" fill="#7f9c6a"/>
    <path
      d="M2-52L8-59 12-52 19-59 22-52 28-60Q48-58 34-96C66-72 60-24 24-22H3L-3-33 5-40Z"
      fill="#9bb57f"
    />
    <path d="M2-52L5-40-3-33 3-22Q16-36 2-52Z" fill={hollow}/>
    <path d="M16-44Q46-44 45-72M16-34Q44-32 51-54" fill="none" stroke-dasharray="3 4"/>
  </g>
  for index, (x, y) in [(-3, -36), (-4, -22), (-22, -6), (-10, -6), (2, -6)] key index {
    <Ring x={x} y={y}/>
  }
}

view Purse() {
  for x in [-6, 8, 1] { <Ring x={x} y={-80 + x * x / 16}/> }
  <path d="M-20 0C-40-10-30-44-8-58L-18-76Q0-70 20-76L10-58C34-44 42-10 22 0Z" fill="#cfa8ee"/>
  <path d="M-5-54Q-18-36-16-16M7-54Q18-38 18-20M1-52V-34" fill="none" stroke-width="0.5"/>
  <Stem d="M40-52Q26-62 11-58H-9Q-30-70-42-58M-9-58Q-34-72-30-92" color={cord}/>
  <path d="M-30-93l-4-6M-30-93v-8M-30-93l5-6" fill="none"/>
  <path d="M-46-60H-38V-4H-56V-9H-46V-14H-56V-19H-46V-24H-56V-29H-46Z" fill={wood}/>
  <circle cx="-42" cy="-55" r="1.6" fill={hollow}/>
  <g transform="translate(40 -52) rotate(72)">
    <path d="M0 0L6-8H34V8H6Z" fill={linen}/>
    <Writing x={11} y={0} length={3}/>
  </g>
}

view SluiceBoard() {
  <path d="M-8-76V-88H-16V-95H24V-88H16V-76Z" fill={wood}/>
  <path d="M-32 0V-30L-24-34-28-40-19-45-26-51-32-54V-78H40V0Z" fill={wood}/>
  <path d="M-32 0V-18q9-5 18 0t18 0t18 0t18 0V0Z" fill="#7d8a62"/>
  <path d="M-6-78V0M18-78V0M28-68q-4 14 0 30M6-40v14" fill="none" stroke-width="0.5"/>
  for mark in -3..=3 {
    <circle cx={8 - mark * mark * 2} cy={mark * 7 - 48} r="2" fill={hollow}/>
  }
  <path d="M-10-56Q-26-54-40-68L-30-79Q-24-64-10-56Z" fill={linen}/>
  <path d="M-10-56Q-20-55-29-60L-22-67Q-17-60-10-56Z" fill="#f2c548"/>
}

view BeerJar() {
  <path d="M-13-88L-11-78C-44-68-34-22-6 0H6C34-22 44-68 11-78L13-88Z" fill="#6e5940"/>
  <path d="M-17-95H17V-88H13L11-78Q22-75 27-67H-27Q-22-75-11-78L-13-88H-17Z" fill="#e08a5a"/>
  for index, (x, y) in [(-15, -47), (14, -48), (-8, -25), (11, -29), (2, -11)] key index {
    <g
      transform="translate({x} {y}) rotate({x}) scale({F64(12 - index) / 10.0})"
      stroke={cord}
      fill={cord}
    >
      <circle r="3.4"/>
      <path d="M-3 1L-7-2M-2-2L-4-8M0-2V-9M2-2L3.5-8M3-1L6.5-5" stroke-width="1.7"/>
    </g>
  }
}

view Splinter() {
  <path d="M-56 0L-48-5-58-8-46-13H44L58-16 50-8 58-4 48 0Z" fill="#dda42f"/>
  <path d="M-44-7H44" stroke="#1f6483" stroke-width="3"/>
}

view Tally() {
  <Splinter/>
  <g transform="translate(8 -14) rotate(-10)">
    <path d="M-23-2V-60L-10-74H10L23-60V4Z" fill="#e0bd80"/>
    <circle cy="-65" r="3" fill={hollow}/>
    <Writing x={-15} y={-50} length={5}/>
    <Writing x={-15} y={-38} length={4} start={2}/>
    for sack in 0..6 {
      <path d="M{sack * 6 - 15} -25v14" stroke="#9c3a24" stroke-width="2"/>
    }
  </g>
  <Stem d="M-3-78L-18-82Q-6-98-3-78" color={cord}/>
  <FerrymansKnot x={-18} y={-82}/>
}

view Flask() {
  <Splinter/>
  <path d="M-3-84V-93Q4-98 11-93V-84Z" fill={pale_clay}/>
  <path d="M-6-85H14L10-78V-62C42-54 38-13 4-13S-34-54-2-62V-78Z" fill="#72c4bf"/>
  <circle cx="4" cy="-37" r="17" fill="#bfe3d8"/>
  <Writing x={-4} y={-42} length={3}/>
  <Writing x={-4} y={-32} length={3} start={3}/>
  <Stem d="M-14-64L10-67M-2-71H10Q44-56 38-1" color={cord}/>
  <FerrymansKnot x={-14} y={-64}/>
}
