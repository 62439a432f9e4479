// The lie of the land. Six fields run in bands from the desert down to the river, between a north
// dike and a south dike. Distances are in knots of the rope, counted from the desert.

pub type Dike = north | south

// The seven edges of the six fields. Edge 0 is the desert's, and edge 6 is the riverbank.
pub type Edge = Int where 0 <= it <= bank_edge

pub const bank_edge = 6

// A plow team needs this many knots to turn in, so no plot may be narrower.
pub const narrowest_plot = 5

// No bank is further from the desert than this, which is as far as the map reaches.
pub const farthest_bank = 80

pub table Household | title: Str | inland_edge: Edge | river_edge: Edge {
  ipuy              | "Ipuy"     | 0                 | 1
  nakht             | "Nakht"    | 1                 | 2
  senet             | "Senet"    | 2                 | 3
  userhat           | "Userhat"  | 3                 | 4
  kawit             | "Kawit"    | 4                 | 5
  merit             | "Merit"    | 5                 | 6
}

// The five edges that lie between neighbors, and so have to be staked.
pub table Boundary | title: Str     | edge: Edge | inland: Household | riverward: Household {
  hedge            | "thorn hedge"  | 1          | :ipuy             | :nakht
  path             | "cattle path"  | 2          | :nakht            | :senet
  flax             | "flax edge"    | 3          | :senet            | :userhat
  ditch            | "temple ditch" | 4          | :userhat          | :kawit
  channel          | "old channel"  | 5          | :kawit            | :merit
}

// One of a boundary's two neighbors.
pub type Side = inland | riverward

pub fn Side.other(self) -> Side {
  if self == :inland { :riverward } else { :inland }
}

pub fn Boundary.neighbor(self, side: Side) -> Household {
  if side == :inland { @inland } else { @riverward }
}

pub fn Boundary.neighbors(self) -> List<Household> { [@inland, @riverward] }

pub fn Boundary.borders(self, household: Household) -> Bool {
  household == @inland or household == @riverward
}

pub fn Household.boundaries(self) -> List<Boundary> {
  Boundary.all.filter(boundary => boundary.borders(self))
}

// A straight line across the land, given by the knot at which it meets each dike.
pub data Line { north: Int, south: Int }

pub fn Line.at(self, dike: Dike) -> Int {
  match dike {
    :north => @north
    :south => @south
  }
}

// How far the line is from the desert, in tenths of a knot, at a point that is `along` tenths of
// the way from the north dike to the south.
pub fn Line.depth(self, along: Int) -> Int { @north * (10 - along) + @south * along }

// A bed is one knot deep and reaches halfway across, so every area is a whole number of beds.
pub fn beds_between(inland: Line, riverward: Line) -> Int {
  (riverward.north - inland.north) + (riverward.south - inland.south)
}

expect beds_between(Line { north: 10, south: 12 }, Line { north: 20, south: 19 }) == 17
expect Line { north: 10, south: 14 }.depth(3) == 112
expect Household.ipuy.boundaries() == [:hedge] and Household.senet.boundaries() == [:path, :flax]
