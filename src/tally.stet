// The student's field notes, and the estimate that comes from them.
import ./gauge { Gauge }
import ./ground { Spot }
import ./wood { TreeId }

// What she did at one sample point.
pub data Point { spot: Spot, counted: Set<TreeId> = Set(), taped: Set<TreeId> = Set() }

// Returns the place of the first of these points that would share many trees with one at this spot.
pub fn crowded_point(gauge: Gauge, points: [Point], spot: Spot) -> Size? {
  points.find_where(
    point => point.spot.center().squared_distance(spot.center()) < gauge.reach().pow(2)
  )
}

// Trunk area per acre from a count of trees over so many points, to the nearest tenth of a square
// foot.
pub fn area_from_count(gauge: Gauge, trees: Int, points: Int) -> Int {
  require trees >= 0, points > 0
  claim (result * points - 10 * gauge.factor * trees).abs() * 2 <= points

  (20 * gauge.factor * trees + points) / (2 * points)
}

// Her estimate of the trunk area per acre, in tenths of a square foot.
pub fn estimate(gauge: Gauge, points: [Point]) -> Int {
  require not points.is_empty()

  // It's the factor times her mean tally, and a point with no trees is part of that mean.
  spec trees = points.sum(point => point.counted.size)
  claim (result * points.size - 10 * gauge.factor * trees).abs() * 2 <= points.size

  area_from_count(gauge, points.sum(point => point.counted.size), points.size)
}
