// Ready-made woods and cruises for tests to start from. They're made without pressing a key.
import ./app { App }
import ./direct
import ./gauge { Gauge }
import ./ground { Spot }
import ./growth { Seed }
import ./stakes { Grid }
import ./wood { Wood }

// She has chosen this gauge, and is in the middle of the wood.
pub fn holding(gauge: Gauge, wood: Wood) -> App {
  var state = App.new(1, wood)
  while state.gauge != gauge { state.change_gauge() }
  state
}

// She has chosen this gauge and grid, and is in the middle of the wood.
pub fn staking(gauge: Gauge, grid: Grid, wood: Wood) -> App {
  var state = holding(gauge, wood)
  while state.grid != grid { state.change_grid() }
  state
}

pub fn wood_7(anchor: Spot = Spot { column: 1, row: 1 }) -> Wood {
  Wood { ..growth.grow(7), anchor }
}

// Moves an anchor so that one of six stakes is within four paces of a corner.
pub fn toward_corner(anchor: Spot) -> Spot {
  Spot { column: (anchor.column % 8 + 51) % 55, row: (anchor.row % 8 + 18) % 22 }
}

pub type Route = List<Spot> where 2 <= it.size <= 4

// She has taken a careless point at each of these spots that's open.
pub fn careless_cruise(gauge: Gauge, wood: Wood, route: [Spot]) -> App {
  var state = holding(gauge, wood)
  for spot in route.filter(spot => wood.is_open(spot)) {
    direct.take_careless_point(edit state, spot)
  }

  state
}

// She has taken the first so many of the six stakes in wood 7.
pub fn cruise_of_wood_7(taken: Size, careful_circles: Size = 4) -> App {
  state = staking(:medium, :coarse, wood_7())
  direct.take_stakes(state, state.untaken_stakes()[..taken], careful_circles)
}

// With factor 40, she has counted faultlessly at ten stakes in wood 7. A trunk has moved the third.
pub fn wide_cruise_of_ten_stakes() -> App {
  state = staking(:wide, :middling, wood_7(Spot { column: 56, row: 9 }))
  direct.take_stakes(state, state.untaken_stakes())
}

// She has started a free cruise's first point at this spot.
pub fn at_free_point(seed: Seed, gauge: Gauge, spot: Spot) -> App {
  var state = holding(gauge, growth.grow(seed))
  direct.walk_to(edit state, spot)
  state.start_point()
  state
}

// In `wood_7`, this stake has three mirages.
pub const corner_stake = Spot { column: 1, row: 1 }

// She has started a point at that stake.
pub fn at_corner_stake() -> App {
  var state = staking(:medium, :coarse, wood_7())
  direct.walk_to(edit state, corner_stake)
  state.start_point()
  state
}
