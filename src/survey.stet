// A faultless count at every spot in the wood, which shows what each kind of ground usually reads.
import ./gauge { Gauge }
import ./ground { Spot, pace }
import ./wood { Cover, Wood }

// All that the map tells the student about a spot before she takes a point there.
pub data Terrain { cover: Cover, is_near_edge: Bool }

pub fn terrain_at(wood: Wood, gauge: Gauge, spot: Spot) -> Terrain {
  Terrain { cover: wood.cover_at(spot), is_near_edge: spot.is_near_edge(gauge) }
}

// The mean and variance of the number of trees in a sample.
pub data Usual { mean: F64, variance: F64 }

// Returns an entry for each terrain that the wood has.
pub fn usual_counts(wood: Wood, gauge: Gauge) -> Map<Terrain, Usual> {
  counts = count_everywhere(wood, gauge)
  var by_terrain = Map<Terrain, List<Int>>()
  for spot in ground.all_spots() {
    by_terrain.get_or_insert(terrain_at(wood, gauge, spot), []).push(counts[spot.index()])
  }

  Map.of_pairs(by_terrain.map((terrain, found) => (terrain, summarize(found))))
}

fn summarize(counts: [Int]) -> Usual {
  mean = F64(counts.sum()) / F64(counts.size)
  Usual { mean, variance: counts.sum(count => (F64(count) - mean).powi(2)) / F64(counts.size) }
}

// The size of the sample at each of `ground.all_spots`. Each tree visits the spots within its
// limit, which is far quicker than asking every spot about every tree.
fn count_everywhere(wood: Wood, gauge: Gauge) -> List<Int> {
  var counts = List.filled(ground.spot_columns * ground.spot_rows, 0)
  for tree in wood.trees {
    home = tree.position.spot()
    paces = gauge.limit(tree.diameter) / pace + 1
    for row in max(home.row - paces, 0)..min(home.row + paces + 1, ground.spot_rows) {
      for column in max(home.column - paces, 0)..min(home.column + paces + 1, ground.spot_columns) {
        spot = Spot { column, row }
        if tree.is_in(gauge, spot) { counts[spot.index()] += 1 }
      }
    }
  }

  counts
}
