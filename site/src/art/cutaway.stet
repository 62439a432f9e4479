// A plate's picture: the specimen, and the ground cut away to show what it's standing on.
import ../rules/finds { Specimen }
import ../rules/land { Edge, bank_edge }
import ../rules/quarrel { Story }
import ../rules/shelf { Plate }
import ./ink { ink }
import ./relics { RelicDrawing }
import ./specimen { SpecimenDrawing }

// The point that label "a" leads to.
table feature_point(specimen: Specimen) -> (Int, Int) {
  :acacia   => (-15, -20)
  :hoopoe   => (-22, -80)
  :scarab   => (-36, -42)
  :halfa    => (-32, -44)
  :flax     => (-34, -76)
  :poppy    => (-30, -16)
  :sedge    => (-4, -64)
  :toad     => (-37, -47)
  :snail    => (-12, -56)
  :ibis     => (-17, -32)
  :tamarisk => (-5, -22)
}

table clue_point(story: Story) -> (Int, Int) {
  :smoke_pot    => (-22, -78)
  :ox_bell      => (-34, -76)
  :whorl        => (-32, -42)
  :letter       => (-8, -22)
  :crocodile    => (-24, -10)
  :purse        => (-42, -40)
  :sluice_board => (-22, -62)
  :beer_jar     => (-16, -54)
  :tally        => (-18, -82)
  :flask        => (-16, -62)
}

pub view Cutaway(plate: Plate) {
  live point = match plate {
    :sign(find) => feature_point(find.specimen)
    :relic(story, _) => clue_point(story)
  }

  <svg viewBox="-90 -116 180 172" aria-hidden="true">
    <circle cy="-50" r="58" fill="#f1e5c4"/>
    <g stroke={ink} stroke-width="0.7" stroke-linecap="round" stroke-linejoin="round">
      if plate.edge() == bank_edge { <Riverbed/> } else { <Soil edge={plate.edge()}/> }
      if plate is :relic(_, _) { <Pit/> }
    </g>
    match plate {
      :sign(find) => <SpecimenDrawing specimen={find.specimen}/>
      :relic(story, _) => <RelicDrawing story={story}/>
    }
    <Leader letter="a" y={@point.1 - 10} to={@point}/>
    <Leader letter="b" y={4} to={(-52, 7)}/>
    <Leader letter="c" y={36} to={(-10, 27)}/>
  </svg>
}

view Leader(letter: Str, y: Int, to: (Int, Int)) {
  <text x="-86" y={y + 3} font-size="11" font-style="italic" fill="#9c3a24">{letter}</text>
  <path d="M-78 {y}L{to.0} {to.1}" stroke="#9c3a24" stroke-width="0.6"/>
}

view Soil(edge: Edge) {
  <path d="M-66 14H66V46Q30 54 0 50T-66 48Z" fill="#dcc08e"/>
  <path d="M-66 0H66V14H-66Z" fill="#94734f"/>
  <path d="M-60 5H60M-54 10H60M-60 22H60M-56 32H60M-60 42H60" stroke-dasharray="0.5 7 2 11"/>
  match edge {
    1 => {
      <path d="M-7 14L-9 24-40 30-10 29-22 44-2 31 8 47 6 30 42 35 9 24 7 14Z" fill="#8a5a30"/>
    }
    2 => {
      <path d="M-38 14H38Q30 34 0 34T-38 14Z" fill="#b09468"/>
      <path d="M-32 19H32M-27 24H27M-18 29H18" stroke-dasharray="9 3"/>
    }
    3 => {
      for grain in 0..14 {
        <ellipse
          rx="3"
          ry="1.5"
          transform="translate({grain * 4 - 26} {19 + grain * 7 % 12}) rotate({grain * 50})"
          fill="#8a5a30"
        />
      }
    }
    4 => {
      <path d="M-28 14H28L12 42H-12Z" fill="#6e5940"/>
      <path d="M-17 33H17L12 42H-12Z" fill="#7fb2c0"/>
    }
    else => {
      <path d="M-52 14H52Q34 42 0 42T-52 14Z" fill="#8b9a92"/>
      <path d="M-38 18Q0 44 38 18M-22 17Q0 30 22 17" fill="none" stroke-dasharray="5 3"/>
    }
  }
  <path d="M0 0q-3 6 0 11t0 11" fill="none" stroke="#faf4e3" stroke-width="1.2"/>
}

view Pit() { <path d="M-12 0L-6 23Q3 27 12 23L18 0Z" fill="#4a3522"/> }

view Riverbed() {
  <path d="M-66 0H66V48H-66Z" fill="#8dbccb"/>
  <path
    d="M-44 12l4-4 4 4 4-4 4 4M30 16l4-4 4 4 4-4 4 4M42 30l4-4 4 4 4-4 4 4"
    fill="none"
    stroke="#1f6483"
  />
  <path d="M-66 36Q-36 38-22 22H16Q28 44 66 46V51H-66Z" fill="#dcc08e"/>
  <path d="M-9 0L-10 22-24 36-5 27 0 44 4 27 18 38 9 22V0Z" fill="#8a6a52"/>
}
