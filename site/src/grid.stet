// A block, a sheet and a picture are all the same square of spots, numbered row by row.

pub const side = 600
pub const spot_count = side * side
pub const spots_per_mm = 3

pub type Spot = Int where 0 <= it < spot_count
pub type Coordinate = Int where 0 <= it < side

pub fn spot_at(x: Coordinate, y: Coordinate) -> Spot { y * side + x }
pub fn column_of(spot: Spot) -> Coordinate { spot % side }
pub fn row_of(spot: Spot) -> Coordinate { spot / side }

// Whether a spot has neighbors on every side.
pub fn is_inland(spot: Spot) -> Bool {
  0 < column_of(spot) < side - 1 and side <= spot < spot_count - side
}

// A spot's neighbors are those that share a side with it.
pub fn visit_neighbors(spot: Spot, visit: fn(Spot)) {
  if spot >= side { visit(spot - side) }
  if spot < spot_count - side { visit(spot + side) }
  if column_of(spot) > 0 { visit(spot - 1) }
  if column_of(spot) < side - 1 { visit(spot + 1) }
}

// The spot that touches this one when a sheet lies face down on the block.
pub fn mirror(spot: Spot) -> Spot {
  claim row_of(result) == row_of(spot)
  claim column_of(result) + column_of(spot) == side - 1

  spot + side - 1 - 2 * column_of(spot)
}

pub proof fn mirroring_twice_changes_nothing(spot: Spot) { claim mirror(mirror(spot)) == spot }

expect mirror(spot_at(0, 0)) == spot_at(599, 0)
expect mirror(spot_at(450, 17)) == spot_at(149, 17)
