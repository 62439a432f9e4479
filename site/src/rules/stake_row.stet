// The stakes along one dike.
import ./land { Boundary, Edge, bank_edge, farthest_bank, narrowest_plot }

// The knot at which each edge is marked, if it is. The desert and the bank mark themselves.
pub type StakeRow { pub readonly marks: [Int?; 7] }
  claim @marks[0] == 0 and @marks[bank_edge] is some(bank) and bank <= farthest_bank
  // The marks are in order, with room for a plow in every plot between them, staked or not.
  claim every far in 0..=bank_edge {
    every near in 0..far {
      if @marks[near] is some(low) and @marks[far] is some(high) {
        high - low >= narrowest_plot * (far - near)
      }
    }
  }

pub fn StakeRow.new(bank: Int) -> StakeRow {
  proved require narrowest_plot * bank_edge <= bank <= farthest_bank

  StakeRow { marks: [0, none, none, none, none, none, bank] }
}

// The first edge whose mark leaves too little room for the boundary's stake to go at `knot`.
pub fn StakeRow.obstacle(self, boundary: Boundary, knot: Int) -> Edge? {
  for edge in 0..=bank_edge {
    mark = @marks[edge] else continue
    closest = mark + narrowest_plot * (boundary.edge - edge)
    if edge < boundary.edge and knot < closest { return edge }
    if edge > boundary.edge and knot > closest { return edge }
  }

  none
}

// Drives the boundary's stake, or moves it if it's already in.
pub fn StakeRow.drive(edit self, boundary: Boundary, knot: Int) {
  proved require @obstacle(boundary, knot) is none
  claim @marks[boundary.edge] == knot
  claim every edge: Edge { edge == boundary.edge or @marks[edge] == old @marks[edge] }

  @marks[boundary.edge] = knot
}

// Where the edge is marked, or else where it would fall if the gap that it's in were split evenly.
pub fn StakeRow.estimate(self, edge: Edge) -> Int {
  claim 0 <= result <= farthest_bank

  if @marks[edge] is some(mark) { return mark }
  near = @marks[..edge].find_last_where(mark => mark is not none) else panic("no desert")
  far = edge + (@marks[edge..].find_where(mark => mark is not none) else panic("no bank"))
  (some(low), some(high)) = (@marks[near], @marks[far]) else panic("both were just found")
  low + (high - low) * (edge - near) / (far - near)
}
