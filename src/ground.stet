// The wood's outline, and places within it. Lengths are in tenths of a foot.
import ./gauge { SquaredDistance }

// Ten chains by six.
pub const width = 6600
pub const depth = 3960
pub const acres = 6

// The student walks on a grid of spots that are one pace apart.
pub const pace = 60
pub const spot_columns = width / pace
pub const spot_rows = depth / pace

pub type Easting = Int where 0 <= it < width
pub type Southing = Int where 0 <= it < depth

// Measured from the wood's north-west corner.
pub data Position { east: Easting, south: Southing }

pub type Column = Int where 0 <= it < spot_columns
pub type Row = Int where 0 <= it < spot_rows
pub data Spot { column: Column, row: Row }

// Returns none outside the wood.
pub fn position_at(east: Int, south: Int) -> Position? {
  Position { east: try Easting.of(east), south: try Southing.of(south) }
}

pub fn Position.squared_distance(self, other: Position) -> SquaredDistance {
  across = @east - other.east
  down = @south - other.south
  across * across + down * down
}

// The spot whose square of ground this is in.
pub fn Position.spot(self) -> Spot { Spot { column: @east / pace, row: @south / pace } }

pub fn Spot.center(self) -> Position {
  Position { east: @column * pace + pace / 2, south: @row * pace + pace / 2 }
}

// This spot's place in `all_spots`.
pub fn Spot.index(self) -> Size { @row * spot_columns + @column }

pub fn all_spots() -> List<Spot> {
  List.filled_by(spot_columns * spot_rows, index => Spot {
    column: index % spot_columns,
    row: index / spot_columns,
  })
}

expect width * depth == acres * gauge.square_feet_per_acre * 100

test "a spot is found again from its center and from its index" (spot: Spot) {
  expect spot.center().spot() == spot and all_spots()[spot.index()] == spot
}

test "distance is measured in a straight line" {
  here = Position { east: 100, south: 500 }
  expect here.squared_distance(Position { east: 400, south: 100 }) == 500 * 500
}
