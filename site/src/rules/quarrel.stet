// Each boundary has an old quarrel, in which one of its two neighbors is in the wrong.
import ./game { Entry }
import ./land { Boundary, Household, Side }

// A quarrel has two stories, and one is true in each flood. Each is named for what it left buried.
pub table Story | boundary: Boundary | at_fault: Side {
  smoke_pot     | :hedge             | :inland
  ox_bell       | :hedge             | :riverward
  whorl         | :path              | :inland
  letter        | :path              | :riverward
  crocodile     | :flax              | :inland
  purse         | :flax              | :riverward
  sluice_board  | :ditch             | :inland
  beer_jar      | :ditch             | :riverward
  tally         | :channel           | :inland
  flask         | :channel           | :riverward
}

pub table Standing | title: Str {
  open             | "open"
  at_peace         | "at peace"
  embittered       | "embittered"
}

// The side that the surveyor ruled against, and the story that was true.
pub data Ruling { story: Story, against: Side }

pub fn Ruling.is_right(self) -> Bool { @against == @story.at_fault }

pub fn Ruling.loser(self) -> Household { @story.boundary.neighbor(@against) }

pub fn Ruling.winner(self) -> Household { @story.boundary.neighbor(@against.other()) }

// The ruling on a quarrel, if these entries have one.
pub fn ruling_in(entries: [Entry], boundary: Boundary) -> Ruling? {
  entry = try entries.first_where(
    entry => entry.event is :ruled(ruling) and ruling.story.boundary == boundary
  )

  :ruled(ruling) = entry.event else panic("a ruling was just found")
  ruling
}

// How a quarrel stands once these entries have been written.
pub fn standing_after(entries: [Entry], boundary: Boundary) -> Standing {
  ruling = ruling_in(entries, boundary) else return :open
  if ruling.is_right() { :at_peace } else { :embittered }
}
