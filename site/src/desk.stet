// What the player is looking at. None of it is saved, or affects the game.
import ./rules/finds { Specimen }
import ./rules/land { Boundary, Household }
import ./season

pub table Tab | title: Str {
  hear        | "Hear"
  measure     | "Measure"
  stake       | "Stake"
  quarrels    | "Quarrels"
  daybook     | "Daybook"
}

pub var tab = Tab.hear
pub var household = Household.ipuy
pub var quarrel = Boundary.hedge
pub var open_plate: Specimen? = none

pub fn turn_to(chosen: Tab) { @tab = chosen }

pub fn visit(chosen: Household) { (@tab, @household) = (:hear, chosen) }

pub fn take_up_quarrel(boundary: Boundary) { @quarrel = boundary }

pub fn show_plate(specimen: Specimen?) { @open_plate = specimen }

// Another tab can change the shelf while a plate is open here.
task put_plate_back {
  restart on season.seed, season.now.finds().size

  @open_plate = none
}
