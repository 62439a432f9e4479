// What is true of a village before play begins. All of it follows from the seed.
import random { Rng }
import ./dice { roll }
import ./land {
  Boundary, Dike, Edge, Household, Line, bank_edge, beds_between, farthest_bank, narrowest_plot,
}

pub const last_seed = 9999

pub type Seed = Int where 1 <= it <= last_seed

// An honest memory moves a line by up to this many knots. Only a lie moves it further.
pub const fondest_memory = 3

// Each flood's lines fall near these, so that the steward is usually rich and the beekeeper poor.
const usual_lines = [0, 9, 21, 31, 44, 54]

const narrowest_old_field = 7

// Where the two neighbors each say that their boundary ran.
pub data Dispute { inland: Line, riverward: Line }

pub type Village {
  // The true line of every edge before the flood. The last is the old bank, now under water.
  pub readonly old_lines: [Line; 7],
  pub readonly bank: Line,
  // The household inland of this boundary lies about it.
  pub readonly lie: Boundary,
  disputes: List<Dispute>,
}
  // The river took more than the liar has to spare, so the liar alone can't make up the loss.
  claim beds_between(@bank, @old_lines[bank_edge])
    > beds_between(@old_lines[@lie.edge - 1], @old_lines[@lie.edge]) - 2 * narrowest_plot
  claim @old_lines[0] == Line { north: 0, south: 0 }
  // The old fields lay in order, and each was wide enough to plow.
  claim every edge in 1..=bank_edge {
    every dike: Dike {
      7 <= @old_lines[edge].at(dike) - @old_lines[edge - 1].at(dike) <= 21
    }
  }
  // The river took its strip from Merit's field alone, and left her a plot.
  claim every dike: Dike {
    @old_lines[bank_edge - 1].at(dike) + 7 <= @bank.at(dike) <= @old_lines[bank_edge].at(dike) - 7
  }
  claim every dike: Dike { @old_lines[bank_edge].at(dike) <= farthest_bank }
  claim @disputes.size == Boundary.all.size
  claim every boundary: Boundary {
    is_generous(@disputes[boundary.edge - 1], @old_lines[boundary.edge], boundary == @lie)
  }

spec fn is_generous(told: Dispute, truth: Line, is_lie: Bool) -> Bool {
  every dike: Dike {
    gain = told.inland.at(dike) - truth.at(dike)
    1 <= truth.at(dike) - told.riverward.at(dike) <= 3
      and if is_lie { 5 <= gain <= 6 } else { 1 <= gain <= 3 }
  }
}

pub fn Village.new(seed: Seed) -> Village {
  claim never panics

  var rng = random.new(seed)
  var old_lines = [Line { north: 0, south: 0 }; 7]
  for edge in 1..bank_edge {
    old_lines[edge] = next_line(edit rng, old_lines[edge - 1], usual_lines[edge])
  }

  bank = shifted(edit rng, old_lines[bank_edge - 1], 7, 8)
  lie = Boundary.all[rng.below(Boundary.all.size)]
  (near, far) = (old_lines[lie.edge - 1], old_lines[lie.edge])
  old_lines[bank_edge] = Line {
    north: bank.north + strip_width(edit rng, far.north - near.north),
    south: bank.south + strip_width(edit rng, far.south - near.south),
  }

  disputes =
    Boundary.all.map(boundary => dispute(edit rng, old_lines[boundary.edge], boundary == lie))
  Village { old_lines, bank, lie, disputes }
}

fn next_line(edit rng: Rng, previous: Line, usual: Int) -> Line {
  Line {
    north: max(usual + roll(edit rng, -2, 2), previous.north + narrowest_old_field),
    south: max(usual + roll(edit rng, -2, 2), previous.south + narrowest_old_field),
  }
}

fn strip_width(edit rng: Rng, liars_width: Int) -> Int {
  max(roll(edit rng, 7, 9), liars_width - narrowest_plot + 1)
}

// Each neighbor pushes the line into the other's field.
fn dispute(edit rng: Rng, old_line: Line, is_lie: Bool) -> Dispute {
  claim is_generous(result, old_line, is_lie)

  (least, most) = if is_lie {
    (fondest_memory + 2, fondest_memory + 3)
  } else {
    (1, fondest_memory)
  }

  Dispute {
    inland: shifted(edit rng, old_line, least, most),
    riverward: shifted(edit rng, old_line, -fondest_memory, -1),
  }
}

// Moves each end of the line toward the river, by its own number of knots.
fn shifted(edit rng: Rng, line: Line, least: Int, most: Int) -> Line {
  Line {
    north: line.north + roll(edit rng, least, most),
    south: line.south + roll(edit rng, least, most),
  }
}

pub fn Village.liar(self) -> Household {
  claim result != :merit

  @lie.inland
}

// Where a household says that one of its two edges ran. Nobody disputes the desert or the river.
pub fn Village.memory(self, household: Household, edge: Edge) -> Line {
  if edge == 0 or edge == bank_edge { return @old_lines[edge] }
  told = @disputes[edge - 1]
  if edge == household.river_edge { told.inland } else { told.riverward }
}

// Everyone remembers generously: by 1 to 3 knots, but for the liar's one lie, which is 5 or 6.
pub proof fn people_may_lie(village: Village, boundary: Boundary, who: Household, dike: Dike) {
  require boundary.borders(who)

  spec error =
    village.memory(who, boundary.edge).at(dike) - village.old_lines[boundary.edge].at(dike)
  spec gain = if who == boundary.inland { error } else { -error }
  claim if who == village.liar() and boundary == village.lie {
    5 <= gain <= 6
  } else {
    1 <= gain <= 3
  }
}

pub fn Village.remembered_beds(self, household: Household) -> Int {
  beds_between(@memory(household, household.inland_edge), @memory(household, household.river_edge))
}

pub fn Village.old_beds(self, household: Household) -> Int {
  beds_between(@old_lines[household.inland_edge], @old_lines[household.river_edge])
}

// The strip that the river took.
pub fn Village.lost_beds(self) -> Int { beds_between(@bank, @old_lines[bank_edge]) }

// Where an edge falls if the loss is shared. Along each dike every field gives up one knot, and
// the rest of the strip is split in proportion to their widths.
pub fn Village.shared_line(self, edge: Edge) -> Line {
  Line { north: @shared_knot(edge, :north), south: @shared_knot(edge, :south) }
}

fn Village.shared_knot(self, edge: Edge, dike: Dike) -> Int {
  (knot, old_bank) = (@old_lines[edge].at(dike), @old_lines[bank_edge].at(dike))
  rest = old_bank - @bank.at(dike) - Household.all.size
  knot - edge - (rest * knot + old_bank / 2) / old_bank
}

// The beds that a household gives up if all six share the loss.
pub fn Village.share_of_loss(self, household: Household) -> Int {
  claim 2 <= result <= @lost_beds() - 10

  @old_beds(household)
    - beds_between(@shared_line(household.inland_edge), @shared_line(household.river_edge))
}

pub proof fn shares_make_up_the_loss(village: Village) {
  claim Household.all.sum(who => village.share_of_loss(who)) == village.lost_beds()
}
