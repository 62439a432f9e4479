// Where the households say that their fields ran.
import ../art/ink { ink }
import ../art/people { look }
import ../desk
import ../rules/finds { Find }
import ../rules/game { Game }
import ../rules/land { Edge, Household, Line }
import ../season
import ./evidence { halo_lift, halo_radius }
import ./layout { along_x, band_path, depth_y, line_path }

const tag_width = 70
const tag_height = 20
const dash_spacing = 30

// One side of a household's field, as it tells it.
data Memory { household: Household, edge: Edge, line: Line }

fn Memory.is_riverward(self) -> Bool { @edge == @household.river_edge }

// Nobody has anything to say about the desert's edge.
fn heard_memories(game: Game) -> List<Memory> {
  Household.all.filter(household => game.has_heard(household)).flat_map(household => {
    edges = [household.inland_edge, household.river_edge].filter(edge => edge > 0)
    edges.map(edge => Memory { household, edge, line: game.village.memory(household, edge) })
  })
}

// The field of the household that's being visited is shaded in.
pub view MemoryLines() {
  live game = season.now

  for who in Household.all {
    if not @game.has_heard(who) { continue }
    <path
      class="remembered"
      class.visited={desk.tab == :hear and desk.household == who}
      d={band_path(
        @game.village.memory(who, who.inland_edge),
        @game.village.memory(who, who.river_edge),
      )}
      fill={look(who).color}
    />
  }
  for memory in heard_memories(@game) key (memory.household, memory.edge) {
    <Dashes memory={memory}/>
  }
}

// Each dash is pale and edged in ink, so one or the other stands out on any ground. Two memories
// can fall on one line, and then each shows in the other's gaps.
view Dashes(memory: Memory) {
  <g
    class="memory-line"
    data-household={memory.household}
    stroke-dasharray="11 {dash_spacing - 11}"
    stroke-dashoffset={if memory.is_riverward() { 0 } else { dash_spacing / 2 }}
  >
    <path d={line_path(memory.line)} stroke={ink} stroke-width="7"/>
    <path d={line_path(memory.line)} stroke={look(memory.household).color} stroke-width="4"/>
  </g>
}

pub view MemoryTags() {
  live finds = season.now.finds()

  for memory in heard_memories(season.now) key (memory.household, memory.edge) {
    (x, y) = tag_center(memory, @finds)
    <g class="memory-tag" data-household={memory.household} transform="translate({x} {y})">
      <rect
        x={-tag_width / 2}
        y={-tag_height / 2}
        width={tag_width}
        height={tag_height}
        rx="6"
        fill={look(memory.household).color}
      />
      <text y="5.5">{memory.household.title}</text>
    </g>
  }
}

// A field's river side is tagged near the north dike and its inland side near the south, since only
// lines of different sides can meet. Of the three places there, signs can take at most two.
fn tag_center(memory: Memory, finds: [Find]) -> (Int, Int) {
  places = if memory.is_riverward() { [1, 2, 3] } else { [9, 8, 7] }
  for along in places {
    y = depth_y(memory.line.depth(along))
    is_taken = finds.any(find => {
      find.along == along
        and (depth_y(find.depth) - halo_lift - y).abs() < halo_radius + tag_height / 2
    })

    if not is_taken { return (along_x(along), y) }
  }

  panic("a place is always free")
}
