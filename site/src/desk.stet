// What the player is looking at. None of it is saved, or affects the game.
import ./rules/land { Boundary, Household }
import ./rules/shelf { Plate, plates }
import ./season

pub table Tab | title: Str {
  hear        | "Hear"
  measure     | "Measure"
  stake       | "Stake"
  quarrels    | "Quarrels"
  daybook     | "Daybook"
}

pub var tab = Tab.hear
pub var household = Household.ipuy
pub var quarrel = Boundary.hedge
pub var open_plate: Plate? = none

pub fn turn_to(chosen: Tab) { @tab = chosen }

pub fn visit(chosen: Household) { (@tab, @household) = (:hear, chosen) }

pub fn take_up_quarrel(boundary: Boundary) { @quarrel = boundary }

pub fn show_plate(plate: Plate?) { @open_plate = plate }

// Another tab can change the shelf while a plate is open here.
task put_plate_back {
  restart on season.seed, plates(season.now).size

  @open_plate = none
}
