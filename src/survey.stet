// A faultless count at every spot in the wood, which shows what each kind of ground usually reads.
import ./gauge { Diameter, Gauge, SquaredDistance }
import ./ground { Spot, pace }
import ./mirages
import ./stakes { Grid }
import ./wood { Cover, Tree, Wood }

// All that the map tells the student about a spot before she takes a point there.
pub data Terrain { cover: Cover, is_near_edge: Bool }

pub fn terrain_at(wood: Wood, gauge: Gauge, spot: Spot) -> Terrain {
  Terrain { cover: wood.cover_at(spot), is_near_edge: spot.is_near_edge(gauge) }
}

// The mean and variance of the number of trees in a sample.
pub data Usual { mean: F64, variance: F64 }

// The faultless tally of a point at this spot, in all of its circles.
pub spec fn belonging(wood: Wood, gauge: Gauge, grid: Grid?, spot: Spot) -> Int {
  mirages.stations(gauge, grid, spot)
    .sum(station => wood.trees.count(tree => tree.is_in(gauge, station)))
}

// The faultless count at each of these spots that has this terrain.
spec fn counts_on(wood: Wood, gauge: Gauge, grid: Grid?, terrain: Terrain, spots: [Spot]) -> [Int] {
  spots
    .filter(spot => terrain_at(wood, gauge, spot) == terrain)
    .map(spot => belonging(wood, gauge, grid, spot))
}

// Whether this is the mean faultless count over all the ground that has this terrain.
pub spec fn is_mean_count(
  mean: F64,
  wood: Wood,
  gauge: Gauge,
  grid: Grid?,
  terrain: Terrain,
) -> Bool {
  counts = counts_on(wood, gauge, grid, terrain, ground.all_spots())
  counts.sum().abs() <= Int.max_value() and identical(mean, F64(counts.sum()) / F64(counts.size))
}

// Returns an entry for each terrain that the wood has.
pub fn usual_counts(wood: Wood, gauge: Gauge, grid: Grid?) -> Map<Terrain, Usual> {
  claim every terrain, summary in result { is_mean_count(summary.mean, wood, gauge, grid, terrain) }

  counts = tally_everywhere(wood, gauge, grid)
  var by_terrain = Map<Terrain, List<Int>>()
  spots = ground.all_spots()
  for place, spot in spots {
    invariant every terrain: Terrain {
      (by_terrain.get(terrain) else []) == counts_on(wood, gauge, grid, terrain, spots[..place])
    }

    by_terrain.get_or_insert(terrain_at(wood, gauge, spot), []).push(counts[spot.index()])
  }

  prove every terrain, found in by_terrain {
    found == counts_on(wood, gauge, grid, terrain, ground.all_spots())
  }

  var usual = Map<Terrain, Usual>()
  for terrain, found in by_terrain {
    invariant every done, summary in usual { is_mean_count(summary.mean, wood, gauge, grid, done) }

    usual[terrain] = summarize(found)
  }

  usual
}

fn summarize(counts: [Int]) -> Usual {
  mean = F64(counts.sum()) / F64(counts.size)
  Usual { mean, variance: counts.sum(count => (F64(count) - mean).powi(2)) / F64(counts.size) }
}

// The faultless tally at each of `ground.all_spots`, with any mirages.
pub fn tally_everywhere(wood: Wood, gauge: Gauge, grid: Grid?) -> List<Int> {
  claim result.size == ground.spot_count
  claim every spot: Spot { result[spot.index()] == belonging(wood, gauge, grid, spot) }

  counts = count_everywhere(wood, gauge)
  ground.all_spots().map(spot => counts[spot.index()] + count_at_mirages(wood, gauge, grid, spot))
}

fn count_at_mirages(wood: Wood, gauge: Gauge, grid: Grid?, spot: Spot) -> Int {
  claim result + wood.trees.count(tree => tree.is_in(gauge, spot.station()))
    == belonging(wood, gauge, grid, spot)

  mirages.stations(gauge, grid, spot)[1..].sum(station => wood.sample(gauge, station).size)
}

// The size of the sample at each of `ground.all_spots`. Each tree visits the spots within its
// limit, which is far quicker than asking every spot about every tree.
fn count_everywhere(wood: Wood, gauge: Gauge) -> List<Int> {
  claim result.size == ground.spot_count
  claim every spot: Spot {
    result[spot.index()] == wood.trees.count(tree => tree.is_in(gauge, spot.station()))
  }

  var counts = List.filled(ground.spot_count, 0)
  for id, tree in wood.trees {
    // Each spot has its count of the trees so far.
    invariant every spot: Spot {
      counts[spot.index()] == wood.trees[..id].count(other => other.is_in(gauge, spot.station()))
    }

    spec before = counts
    home = tree.position.spot()
    paces = gauge.limit(tree.diameter) / pace + 1
    prove every spot: Spot {
      if tree.is_in(gauge, spot.station()) {
        (spot.row - home.row).abs() <= paces and (spot.column - home.column).abs() <= paces
      }
    } by {
      is_in_only_nearby(tree, gauge, spot)
    }

    for row in max(home.row - paces, 0)..min(home.row + paces + 1, ground.spot_rows) {
      invariant every spot: Spot {
        counts[spot.index()]
          == before[spot.index()]
            + if spot.row < row and tree.is_in(gauge, spot.station()) { 1 } else { 0 }
      }

      for column in max(home.column - paces, 0)..min(home.column + paces + 1, ground.spot_columns) {
        // This tree has been added at the spots that come before this one.
        invariant every other: Spot {
          is_done = other.row < row or (other.row == row and other.column < column)
          counts[other.index()]
            == before[other.index()]
              + if is_done and tree.is_in(gauge, other.station()) { 1 } else { 0 }
        }

        spot = Spot { column, row }
        if tree.is_in(gauge, spot.station()) { counts[spot.index()] += 1 }
      }
    }
  }

  counts
}

proof fn is_in_only_nearby(tree: Tree, gauge: Gauge, spot: Spot) {
  claim if tree.is_in(gauge, spot.station()) {
    (tree.position.east - spot.center().east).abs() <= gauge.limit(tree.diameter)
      and (tree.position.south - spot.center().south).abs() <= gauge.limit(tree.diameter)
  }

  distance = tree.position.squared_distance(spot.center())
  is_within_limit(gauge, tree.diameter, distance, tree.position.east - spot.center().east)
  is_within_limit(gauge, tree.diameter, distance, tree.position.south - spot.center().south)
}

proof fn is_within_limit(gauge: Gauge, diameter: Diameter, distance: SquaredDistance, offset: Int) {
  require offset * offset <= distance
  claim if gauge.takes(diameter, distance) { offset.abs() <= gauge.limit(diameter) }
}
