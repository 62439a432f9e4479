// Nebet's plates: one for each sign, and one for each thing that's been dug up.
import ./finds { Find, Specimen }
import ./game { Game, Morning }
import ./land { Boundary, Edge }
import ./quarrel { Story }

pub type Plate = sign(Find) | relic(story: Story, morning: Morning)

pub const plates_a_flood = Specimen.all.size + Boundary.all.size

pub fn Plate.drawn_on(self) -> Int {
  match self {
    :sign(find) => find.morning
    :relic(_, morning) => morning
  }
}

pub fn Plate.edge(self) -> Edge {
  match self {
    :sign(find) => find.specimen.edge
    :relic(story, _) => story.boundary.edge
  }
}

// A plate's numeral is its place in this list. It follows the daybook, so it grows only at its end.
pub fn plates(game: Game) -> List<Plate> {
  // Nothing is drawn that hasn't been dug up.
  claim every plate in result {
    if plate is :relic(story, _) { game.has_happened(:dug(story)) }
  }

  finds = game.finds()
  game.daybook.flat_map(entry => match entry.event {
    :dawned =>
      signs(finds.filter(find => find.morning == entry.morning and not game.was_waded_to(find)))
    :sounded_river => signs(finds.filter(find => game.was_waded_to(find)))
    :dug(story) => [Plate.relic(story, entry.morning)]
    else => []
  })
}

fn signs(finds: [Find]) -> List<Plate> { finds.map(find => Plate.sign(find)) }
