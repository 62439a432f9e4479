// Where things go in the map's drawing. The river is at the top, and north is to the left.
import ../rules/land { Dike, Line }

pub const width = 800
pub const height = 900
pub const desert_y = 820
pub const knot_height = 10

const dike_width = 50

// The point that is `along` tenths of the way from the north dike to the south.
pub fn along_x(along: Int) -> Int { dike_width + along * (width - 2 * dike_width) / 10 }

pub fn dike_x(dike: Dike) -> Int {
  along_x(if dike == :north { 0 } else { 10 })
}

pub fn knot_y(knot: Int) -> Int { desert_y - knot * knot_height }

// The same, for a depth in tenths of a knot.
pub fn depth_y(depth: Int) -> Int { desert_y - depth * knot_height / 10 }

pub fn line_path(line: Line) -> Text {
  "M {dike_x(:north)} {knot_y(line.north)} L {dike_x(:south)} {knot_y(line.south)}"
}

// The outline of the ground between two lines.
pub fn band_path(near: Line, far: Line) -> Text {
  "{line_path(near)} V {knot_y(far.south)} L {dike_x(:north)} {knot_y(far.north)} Z"
}

expect band_path(Line { north: 0, south: 0 }, Line { north: 10, south: 9 })
  == "M 50 820 L 750 820 V 730 L 50 720 Z"
