// Where the stakes of a staked cruise stand.
import ./ground { Spot, spot_columns, spot_rows }
import ./tally { Point }
import ./wood { Wood }

// The stakes are `across` paces apart from west to east, and `down` from north to south.
pub table Grid | stakes: Int | across: Int | down: Int {
  coarse       | 6           | 55          | 22
  middling     | 10          | 22          | 33
  fine         | 15          | 22          | 22
}

// The order in which she steps through the grids. A free cruise has none.
pub table next_grid(grid: Grid?) -> Grid? {
  none            => :coarse
  some(:coarse)   => :middling
  some(:middling) => :fine
  some(:fine)     => none
}

// Lists the stakes a row at a time, from the north-west.
pub fn Grid.lay_out(self, wood: Wood) -> List<Spot> {
  claim result.size == @stakes
  claim every place, spot in @through(wood.anchor) { is_nearest_open(result[place], wood, spot) }

  @through(wood.anchor).map(spot => nearest_open(wood, spot))
}

// The stakes that each of `ground.all_spots` would give as the anchor. Each spot is checked for
// trunks just once, which is far quicker than laying out every grid.
pub fn Grid.layouts(self, wood: Wood) -> List<List<Spot>> {
  claim result.size == ground.spot_count
  claim every anchor: Spot {
    layout = result[anchor.index()]
    layout.size == @stakes
      and every place, spot in @through(anchor) { is_nearest_open(layout[place], wood, spot) }
  }

  moved = ground.all_spots().map(spot => nearest_open(wood, spot))
  prove every spot: Spot { ground.all_spots()[spot.index()] == spot }
  ground.all_spots().map(anchor => @through(anchor).map(spot => moved[spot.index()]))
}

// Where the stakes would stand if no trunk were in the way.
fn Grid.through(self, anchor: Spot) -> List<Spot> {
  claim result.size == @stakes

  // Each spot is staked by just the anchors that line up with it, so no ground is favored.
  claim every spot: Spot {
    result.has(spot)
      == ((spot.column - anchor.column) % @across == 0 and (spot.row - anchor.row) % @down == 0)
  }

  in_row = spot_columns / @across
  spots = List.filled_by(in_row * (spot_rows / @down), place => Spot {
    column: anchor.column % @across + place % in_row * @across,
    row: anchor.row % @down + place / in_row * @down,
  })

  prove every spot: Spot {
    if (spot.column - anchor.column) % @across == 0 and (spot.row - anchor.row) % @down == 0 {
      spots[spot.row / @down * in_row + spot.column / @across] == spot
    }
  }

  spots
}

// The stakes that have no point yet.
pub fn untaken(wood: Wood, grid: Grid?, points: [Point]) -> List<Spot> {
  claim every spot: Spot {
    result.has(spot)
      == (grid is some(laid)
        and laid.lay_out(wood).has(spot)
        and points.all(point => point.spot != spot))
  }

  laid = grid else return []
  laid.lay_out(wood).filter(stake => points.all(point => point.spot != stake))
}

// Whether a cruise with this many points has taken every stake. A free cruise never has.
pub fn are_all_taken(grid: Grid?, points: Size) -> Bool { grid?.stakes == points }

pub fn nearest(stakes: [Spot], from: Spot) -> Spot? {
  claim (result is none) == stakes.is_empty()
  claim if result is some(found) {
    stakes.has(found) and every other in stakes { is_as_near(found, other, from) }
  }

  stakes.min_by(stake => remoteness(stake, from))
}

fn nearest_open(wood: Wood, spot: Spot) -> Spot {
  claim is_nearest_open(result, wood, spot)

  if wood.is_open(spot) { return spot }
  by_distance = ground.all_spots().sorted_by(other => remoteness(other, spot))
  prove every other: Spot { ground.all_spots()[other.index()] == other }

  // No spot comes before one that's nearer.
  prove every later, other in by_distance {
    every earlier in 0..=later { is_as_near(by_distance[earlier], other, spot) }
  }

  by_distance.first_where(other => wood.is_open(other)) else panic("a wood has room to stand")
}

// Whether `found` is the open spot that's nearest to `from`, which is `from` itself if that's open.
spec fn is_nearest_open(found: Spot, wood: Wood, from: Spot) -> Bool {
  wood.is_open(found) and every other: Spot {
    if wood.is_open(other) { is_as_near(found, other, from) }
  }
}

// Puts the nearest spot first. Ties go to the northernmost, and then to the westernmost.
fn remoteness(spot: Spot, from: Spot) -> (Int, Int, Int) {
  (spot.center().squared_distance(from.center()), spot.row, spot.column)
}

// Whether `one` is nearer than `other`, or else ties and is no further south, and then east.
spec fn is_as_near(one: Spot, other: Spot, from: Spot) -> Bool {
  lead =
    other.center().squared_distance(from.center()) - one.center().squared_distance(from.center())
  lead > 0
    or (lead == 0
      and (one.row < other.row or (one.row == other.row and one.column <= other.column)))
}
