// The student's field notes, and the estimate that comes from them.
import ./gauge { Gauge }
import ./ground { Spot, Station }
import ./wood { TreeId, Wood }

// What she did in turning once round.
pub data Circle { station: Station, counted: Set<TreeId> = Set(), taped: Set<TreeId> = Set() }

// What she did at one sample point.
pub data Point { spot: Spot, circles: List<Circle> }

pub fn Point.tally(self) -> Int { @circles.sum(circle => circle.counted.size) }

// What her tally would be if she had counted without a fault.
pub fn Point.belonging(self, wood: Wood, gauge: Gauge) -> Int {
  claim result
    == @circles.sum(circle => wood.trees.count(tree => tree.is_in(gauge, circle.station)))

  @circles.sum(circle => wood.sample(gauge, circle.station).size)
}

// Returns the place of the first of these points that would share many trees with one at this spot.
pub fn nearby_point(gauge: Gauge, points: [Point], spot: Spot) -> Size? {
  points.find_where(
    point => point.spot.center().squared_distance(spot.center()) < gauge.reach().pow(2)
  )
}

// Trunk area per acre from a count of trees over so many points, to the nearest tenth of a square
// foot.
pub fn area_from_count(gauge: Gauge, trees: Int, points: Int) -> Int {
  require trees >= 0, points > 0
  claim (result * points - 10 * gauge.factor * trees).abs() * 2 <= points

  (20 * gauge.factor * trees + points) / (2 * points)
}

// Trunk area per acre from a mean count of trees, in tenths of a square foot.
pub fn area_from_mean(gauge: Gauge, trees: F64) -> Int {
  claim is_area_of(result, gauge, trees)

  (trees * F64(10 * gauge.factor)).round().to_int() else panic("a mean count is finite")
}

// Whether this is the factor times a mean count, to the nearest tenth. No wood has a million trees.
pub spec fn is_area_of(tenths: Int, gauge: Gauge, trees: F64) -> Bool {
  if 0.0 <= trees <= 1e6 {
    (F64(tenths) - 10.0 * F64(gauge.factor) * trees).abs() <= 0.501
  }
}

// Her estimate of the trunk area per acre, in tenths of a square foot.
pub fn estimate(gauge: Gauge, points: [Point]) -> Int {
  require not points.is_empty()

  // It's the factor times her mean tally, and a point with no trees is part of that mean.
  spec trees = points.sum(point => point.circles.sum(circle => circle.counted.size))
  claim (result * points.size - 10 * gauge.factor * trees).abs() * 2 <= points.size

  area_from_count(gauge, points.sum(point => point.tally()), points.size)
}
