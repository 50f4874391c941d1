// The correction at the wood's edge. Part of a circle there falls on empty field, and the trees
// that it should have met are made up by counting again from the stake's mirror image.
import ./gauge { Gauge }
import ./ground { Spot, Station, pace, spot_columns, spot_rows }
import ./stakes { Grid }
import ./wood { Wood }

pub type Mirage = west | east | north | south | corner

// Where a point's circles are turned, in order. Only a staked cruise has mirages.
pub fn stations(gauge: Gauge, grid: Grid?, spot: Spot) -> List<Station> {
  claim result.first() == spot.station()
  claim (result.size > 1) == (grid is not none and spot.is_near_edge(gauge))

  // Each of a stake's mirror images is visited once, and nowhere else is.
  claim result.all_distinct(station => station)
  claim grid is none or every station: Station {
    result.has(station)
      == (is_image(gauge, 60 * station.column + 30, spot.center().east, 6600)
        and is_image(gauge, 60 * station.row + 30, spot.center().south, 3960))
  }

  own = spot.station()
  if grid is none { return [own] }
  match (mirrored(gauge, spot.column, spot_columns), mirrored(gauge, spot.row, spot_rows)) {
    (none, none) => [own]
    (some(column), none) => [own, Station { ..own, column }]
    (none, some(row)) => [own, Station { ..own, row }]
    (some(column), some(row)) => [
      own,
      Station { ..own, column },
      Station { ..own, row },
      Station { column, row },
    ]
  }
}

// Whether `image` is `place` itself, or is as far beyond an edge that it's near as it is within.
// These are distances along one side of the wood.
spec fn is_image(gauge: Gauge, image: Int, place: Int, side: Int) -> Bool {
  image == place
    or (place < gauge.reach() and image == -place)
    or (side - place < gauge.reach() and image - side == side - place)
}

// Mirrors one of `count` columns or rows in the edge that it's near, if there is one.
fn mirrored(gauge: Gauge, index: Int, count: Int) -> Int? {
  middle = index * pace + pace / 2
  if middle < gauge.reach() { return -1 - index }
  if count * pace - middle < gauge.reach() { return 2 * count - 1 - index }
  none
}

// Returns none for a station in the wood.
pub fn at(station: Station) -> Mirage? {
  match (0 <= station.column < spot_columns, 0 <= station.row < spot_rows) {
    (true, true) => none
    (false, true) => if station.column < 0 { :west } else { :east }
    (true, false) => if station.row < 0 { :north } else { :south }
    (false, false) => :corner
  }
}

// However close to the edge the trees grow, she always has room to stand at a mirage.
pub proof fn has_room(wood: Wood, station: Station) {
  claim if at(station) is not none { wood.has_room(station) }
}
