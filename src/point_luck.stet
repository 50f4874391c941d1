// Luck's normal range in a free cruise, or while stakes remain.
import math { pi }
import ./gauge { Gauge }
import ./ground { Spot }
import ./survey { Usual }
import ./tally { Point }

// It's two standard errors. `usual` has what each point's terrain usually reads.
pub fn range(gauge: Gauge, points: [Point], usual: [Usual]) -> Int {
  tally.area_from_mean(gauge, 2.0 * standard_error(gauge, points, usual))
}

// The standard error of her mean count. Points that reach the same ground tend to be lucky
// together, so they narrow it less than points that are well apart.
fn standard_error(gauge: Gauge, points: [Point], usual: [Usual]) -> F64 {
  var variance = 0.0
  for first, one in points {
    for second, other in points {
      if_coincident = (usual[first].variance * usual[second].variance).sqrt()
      variance += overlap(gauge, one.spot, other.spot) * if_coincident
    }
  }

  variance.sqrt() / F64(points.size)
}

// The share of the ground within the gauge's reach of one spot that's also within reach of another.
fn overlap(gauge: Gauge, one: Spot, other: Spot) -> F64 {
  gap = F64(one.center().squared_distance(other.center())).sqrt() / F64(2 * gauge.reach())
  if gap >= 1.0 { return 0.0 }
  (gap.acos() - gap * (1.0 - gap * gap).sqrt()) * 2.0 / pi
}
