// The wood's outline, and places within it. Lengths are in tenths of a foot.
import ./gauge { Gauge, SquaredDistance }

// Ten chains by six.
pub const width = 6600
pub const depth = 3960
pub const acres = 6

// The student walks on a grid of spots that are one pace apart.
pub const pace = 60
pub const spot_columns = width / pace
pub const spot_rows = depth / pace
pub const spot_count = spot_columns * spot_rows

pub type Easting = Int where 0 <= it < width
pub type Southing = Int where 0 <= it < depth

// Measured from the wood's north-west corner.
pub data Position { east: Easting, south: Southing }

pub type Column = Int where 0 <= it < spot_columns
pub type Row = Int where 0 <= it < spot_rows
pub data Spot { column: Column, row: Row }

pub Spot is Shown {
  fn text(self) -> Text { "{@column},{@row}" }
}

pub Spot is FromText {
  misfit = "must be a spot from 0,0 to 109,65"

  fn read(text: Str) -> Spot? {
    (column, some(row)) = text.cut(',') else return none
    Spot {
      column: try Column.of(try column.parse_digits(10)),
      row: try Row.of(try row.parse_digits(10)),
    }
  }
}

// No gauge's reach takes in more than this many spots from an edge, or mirrors one further out.
const field_paces = 8

pub type StationColumn = Int where -field_paces <= it < spot_columns + field_paces
pub type StationRow = Int where -field_paces <= it < spot_rows + field_paces

// Where a circle is turned. It's numbered like a spot, but may be out in the field.
pub data Station { column: StationColumn, row: StationRow }

pub table Direction | columns: Int | rows: Int {
  north             | 0            | -1
  south             | 0            | 1
  west              | -1           | 0
  east              | 1            | 0
}

// Returns none outside the wood.
pub fn position_at(east: Int, south: Int) -> Position? {
  Position { east: try Easting.of(east), south: try Southing.of(south) }
}

pub fn Position.squared_distance(self, other: Position) -> SquaredDistance {
  across = @east - other.east
  down = @south - other.south
  across * across + down * down
}

// The spot whose square of ground this is in.
pub fn Position.spot(self) -> Spot { Spot { column: @east / pace, row: @south / pace } }

pub fn Spot.center(self) -> Position {
  Position { east: @column * pace + pace / 2, south: @row * pace + pace / 2 }
}

pub fn Spot.station(self) -> Station { Station { column: @column, row: @row } }

// How far east and south of this station a position is.
pub fn Station.offset_to(self, position: Position) -> (Int, Int) {
  (position.east - (@column * pace + pace / 2), position.south - (@row * pace + pace / 2))
}

pub fn Station.squared_distance(self, position: Position) -> SquaredDistance {
  (across, down) = @offset_to(position)
  across * across + down * down
}

// Returns none at the wood's edge.
pub fn Spot.neighbor(self, direction: Direction) -> Spot? {
  Spot {
    column: try Column.of(@column + direction.columns),
    row: try Row.of(@row + direction.rows),
  }
}

// Whether a point here would reach outside the wood. No tree grows there, so such spots read low.
pub fn Spot.is_near_edge(self, gauge: Gauge) -> Bool {
  Position { east, south } = @center()
  min(min(east, width - east), min(south, depth - south)) < gauge.reach()
}

// This spot's place in `all_spots`.
pub fn Spot.index(self) -> Size { @row * spot_columns + @column }

pub fn all_spots() -> List<Spot> {
  List.filled_by(spot_count, index => Spot {
    column: index % spot_columns,
    row: index / spot_columns,
  })
}

expect width * depth == acres * gauge.square_feet_per_acre * 100
expect spot_count == 7260

test "a spot is found again from its center and from its index" (spot: Spot) {
  expect spot.center().spot() == spot and all_spots()[spot.index()] == spot
}

test "a spot is read back from how it's written" (spot: Spot) { expect Spot.read("{spot}") == spot }

test "distance is measured in a straight line" {
  here = Position { east: 100, south: 500 }
  expect here.squared_distance(Position { east: 400, south: 100 }) == 500 * 500
}

test "a narrower gauge reaches further, so more ground is near the edge" {
  spot = each(Spot { column: 6, row: 30 }, Spot { column: 50, row: spot_rows - 7 })
  expect spot.is_near_edge(:narrow) and not spot.is_near_edge(:medium)
}
