// The stakes that have been driven, and the plots that they make.
import ./land {
  Boundary, Dike, Edge, Household, Line, bank_edge, beds_between, farthest_bank, narrowest_plot,
}
import ./stake_row { StakeRow }

const desert = Line { north: 0, south: 0 }

pub type Survey { north: StakeRow, south: StakeRow }

pub fn Survey.new(bank: Line) -> Survey {
  proved require every dike: Dike { narrowest_plot * bank_edge <= bank.at(dike) <= farthest_bank }
  claim result.bank() == bank

  Survey { north: StakeRow(bank.north), south: StakeRow(bank.south) }
}

pub fn Survey.stake(self, boundary: Boundary, dike: Dike) -> Int? {
  match dike {
    :north => @north.marks[boundary.edge]
    :south => @south.marks[boundary.edge]
  }
}

// The edge that a stake here would be too close to, if there is one.
pub fn Survey.obstacle(self, boundary: Boundary, dike: Dike, knot: Int) -> Edge? {
  claim (result is none) == @has_room(boundary, dike, knot)

  match dike {
    :north => @north.obstacle(boundary, knot)
    :south => @south.obstacle(boundary, knot)
  }
}

// There'd be five knots for each plot between this stake and the desert, the river or any other.
pub spec fn Survey.has_room(self, boundary: Boundary, dike: Dike, knot: Int) -> Bool {
  5 * boundary.edge <= knot <= @bank().at(dike) - 5 * (6 - boundary.edge)
    and every other: Boundary {
      if other != boundary and @stake(other, dike) is some(mark) {
        plots = boundary.edge - other.edge
        if plots > 0 { knot >= mark + 5 * plots } else { knot <= mark + 5 * plots }
      }
    }
}

pub fn Survey.drive(edit self, boundary: Boundary, dike: Dike, knot: Int) {
  proved require @obstacle(boundary, dike, knot) is none
  claim @bank() == old @bank()
  claim every other: Boundary {
    every side: Dike {
      @stake(other, side)
        == if (other, side) == (boundary, dike) { some(knot) } else { old @stake(other, side) }
    }
  }

  match dike {
    :north => @north.drive(boundary, knot)
    :south => @south.drive(boundary, knot)
  }
}

// The survey as it would be with both of a boundary's stakes on `line`, if there's room for them.
pub fn Survey.with_line(self, boundary: Boundary, line: Line) -> Survey? {
  var trial = self
  for dike in Dike.all {
    if trial.obstacle(boundary, dike, line.at(dike)) is not none { return none }
    trial.drive(boundary, dike, line.at(dike))
  }

  trial
}

// An edge becomes a line once it's marked on both dikes.
pub fn Survey.line(self, edge: Edge) -> Line? {
  Line { north: try @north.marks[edge], south: try @south.marks[edge] }
}

// The edge's line, with a guess for each stake that's missing.
pub fn Survey.estimate(self, edge: Edge) -> Line {
  Line { north: @north.estimate(edge), south: @south.estimate(edge) }
}

pub fn Survey.bank(self) -> Line { @line(bank_edge) else panic("the bank is always marked") }

// The land there is, in beds.
pub fn Survey.land(self) -> Int { beds_between(desert, @bank()) }

pub fn Survey.has_plot(self, household: Household) -> Bool {
  @line(household.inland_edge) is not none and @line(household.river_edge) is not none
}

pub fn Survey.is_complete(self) -> Bool { Household.all.all(household => @has_plot(household)) }

// The beds in a household's plot. It has none until there's a line on both sides.
pub fn Survey.beds(self, household: Household) -> Int {
  // No stakes can squeeze a plot to nothing, or turn it inside out.
  claim if @has_plot(household) { result >= 2 * narrowest_plot } else { result == 0 }

  inland = @line(household.inland_edge) else return 0
  riverward = @line(household.river_edge) else return 0
  beds_between(inland, riverward)
}

// The same, with a guess for each stake that's missing.
pub fn Survey.likely_beds(self, household: Household) -> Int {
  beds_between(@estimate(household.inland_edge), @estimate(household.river_edge))
}

// The beds in every stretch between two lines that still has to be divided. They're measured on
// the ground, and not by taking the plots from the whole, so the claim is a real check on both.
pub fn Survey.unclaimed(self) -> Int {
  claim Household.all.sum(household => @beds(household)) + result == @land()
  claim result >= 0 and (result == 0) == @is_complete()
  claim never panics

  var beds = 0, last_edge = 0, last_line = desert
  for edge in 1..=bank_edge {
    line = @line(edge) else continue
    if edge - last_edge > 1 { beds += beds_between(last_line, line) }
    (last_edge, last_line) = (edge, line)
  }

  beds
}
