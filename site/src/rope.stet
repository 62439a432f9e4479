// Where the rope lies. Laying it is free, and changes nothing until a stake is driven.
import ./rules/land { Boundary, Dike, Line }
import ./season

pub var boundary = Boundary.hedge

// This is none until the player moves the rope off the boundary's stakes.
var laid: Line? = none

pub live line = @laid else season.now.survey.estimate(@boundary.edge)

pub fn carry_to(chosen: Boundary) { (@boundary, @laid) = (chosen, none) }

// A new village has another riverbank, whichever tab chose it. The same number chosen again leaves
// the seed as it was, so NewFlood puts the rope back too.
task start_at_the_hedge {
  restart on season.seed

  carry_to(:hedge)
}

// The rope stops at the desert and at the water.
pub fn lay(wanted: Line) {
  bank = season.now.village.bank
  @laid = Line {
    north: wanted.north.clamp(0, bank.north),
    south: wanted.south.clamp(0, bank.south),
  }
}

pub fn move_end(dike: Dike, knot: Int) {
  match dike {
    :north => lay(Line { ..@line, north: knot })
    :south => lay(Line { ..@line, south: knot })
  }
}

// A drag in progress. It holds one end of the rope, or else all of it.
data Grip { end: Dike?, from: Line, pointer_y: F64 }

var grip: Grip? = none

pub fn grab(end: Dike?, pointer_y: F64) { @grip = Grip { end, from: @line, pointer_y } }

pub fn drag(pointer_y: F64, pixels_a_knot: F64) {
  held = @grip else return
  pull = ((held.pointer_y - pointer_y) / pixels_a_knot).round().to_int() else return
  match held.end {
    some(dike) => move_end(dike, held.from.at(dike) + pull)
    none => lay(Line { north: held.from.north + pull, south: held.from.south + pull })
  }
}

pub fn let_go() { @grip = none }
