// Each boundary has an old quarrel, in which one of its two neighbors is in the wrong.
import ./game { Entry }
import ./land { Boundary, Side }

// A quarrel has two stories, and one is true in each flood. Each is named for what it left buried.
pub table Story | boundary: Boundary | at_fault: Side {
  smoke_pot     | :hedge             | :inland
  ox_bell       | :hedge             | :riverward
  whorl         | :path              | :inland
  letter        | :path              | :riverward
  crocodile     | :flax              | :inland
  purse         | :flax              | :riverward
  sluice_board  | :ditch             | :inland
  beer_jar      | :ditch             | :riverward
  tally         | :channel           | :inland
  flask         | :channel           | :riverward
}

pub table Standing | title: Str {
  open             | "open"
  at_peace         | "at peace"
  embittered       | "embittered"
}

// If a quarrel is ruled on in these entries, its true story and the side that was ruled against.
pub fn ruling_in(entries: [Entry], boundary: Boundary) -> (Story, Side)? {
  entry =
    try entries.first_where(entry => entry.event is :ruled(story, _) and story.boundary == boundary)
  :ruled(story, against) = entry.event else panic("a ruling was just found")
  (story, against)
}

// How a quarrel stands once these entries have been written.
pub fn standing_after(entries: [Entry], boundary: Boundary) -> Standing {
  (story, against) = ruling_in(entries, boundary) else return :open
  if against == story.at_fault { :at_peace } else { :embittered }
}
