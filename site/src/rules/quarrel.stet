// Each boundary has an old quarrel, in which one of its two neighbors is in the wrong.
import ./game { Entry }
import ./land { Boundary, Side }

// A quarrel has two stories, and one is true in each flood. Each is named for what it left buried.
pub table Story | boundary: Boundary | at_fault: Side {
  smoke_pot     | :hedge             | :inland
  ox_bell       | :hedge             | :riverward
  whorl         | :path              | :inland
  letter        | :path              | :riverward
  crocodile     | :flax              | :inland
  purse         | :flax              | :riverward
  sluice_board  | :ditch             | :inland
  beer_jar      | :ditch             | :riverward
  tally         | :channel           | :inland
  flask         | :channel           | :riverward
}

pub table Standing | title: Str {
  open             | "open"
  at_peace         | "at peace"
  embittered       | "embittered"
}

// How a quarrel stands once these entries have been written.
pub fn standing_after(entries: [Entry], boundary: Boundary) -> Standing {
  for entry in entries {
    if entry.event is :ruled(story, against) and story.boundary == boundary {
      return if against == story.at_fault { :at_peace } else { :embittered }
    }
  }

  :open
}
