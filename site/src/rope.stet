// Where the rope lies. Laying it is free, and changes nothing until a stake is driven.
import ./rules/land { Boundary, Dike, Line }
import ./season

pub var boundary = Boundary.hedge

// This is none until the player moves the rope off the boundary's stakes.
var laid: Line? = none

pub live line = @laid else season.now.survey.estimate(@boundary.edge)

pub fn carry_to(chosen: Boundary) { (@boundary, @laid) = (chosen, none) }

// The rope stops at the desert and at the water.
pub fn lay(wanted: Line) {
  bank = season.now.village.bank
  @laid = Line {
    north: wanted.north.clamp(0, bank.north),
    south: wanted.south.clamp(0, bank.south),
  }
}

pub fn move_end(dike: Dike, knot: Int) {
  match dike {
    :north => lay(Line { ..@line, north: knot })
    :south => lay(Line { ..@line, south: knot })
  }
}
