// The angle gauge, and the rule for which trees belong in a sample.
//
// Lengths are whole numbers, and distances are compared as squares, so that a tree at its limit
// never depends on rounding.

// A trunk's diameter at breast height, in tenths of an inch.
pub type Diameter = Int where 1 <= it <= 400

// The square of a distance in tenths of a foot. This allows 1,000 feet, which spans the wood.
pub type SquaredDistance = Int where 0 <= it <= 100_000_000

// Each counted tree stands for `factor` square feet of trunk per acre.
pub table Gauge | factor: Int {
  narrow        | 10
  medium        | 20
  wide          | 40
}

pub const square_feet_per_acre = 43_560

// The horizon is drawn in slices of an angle that makes the gauge this many wide.
pub const gauge_slices = 12

// Whether a tree belongs in the sample. What stands in front of it plays no part.
pub fn Gauge.takes(self, diameter: Diameter, distance: SquaredDistance) -> Bool {
  // A tree is in when its trunk, spread over a circle that reaches the point, comes to at least
  // the factor per acre. A trunk's radius in feet is its diameter in inches over 24.
  claim result == (square_feet_per_acre * diameter * diameter >= @factor * 24 * 24 * distance)

  8 * @factor * distance <= 605 * diameter * diameter
}

// The furthest that a tree can be and still count, in tenths of a foot, rounded down.
pub fn Gauge.limit(self, diameter: Diameter) -> Int {
  claim 0 <= result <= 1100
  claim @takes(diameter, result * result)
  claim not @takes(diameter, (result + 1) * (result + 1))

  (605 * diameter * diameter / (8 * @factor)).isqrt()
}

// How far out a point usually takes its trees, which is the limit of an 18-inch one.
pub fn Gauge.reach(self) -> Int { @limit(180) }

// What the tapes and the table of limits say about a tree. The lengths are in tenths of a foot.
pub data Reading { diameter: Diameter, distance: Int, limit: Int }

pub fn Gauge.tape(self, diameter: Diameter, distance: SquaredDistance) -> Reading {
  // Comparing the two numbers always gives the right answer, though both are rounded.
  claim (result.distance <= result.limit) == @takes(diameter, distance)
  claim result.diameter == diameter and result.limit == @limit(diameter)

  // The distance is out by less than a tenth of a foot.
  claim result.distance >= 0 and distance < (result.distance + 1) * (result.distance + 1)
  claim result.distance == 0 or (result.distance - 1) * (result.distance - 1) < distance

  limit = @limit(diameter)
  rounded_down = distance.isqrt()
  is_false_tie = rounded_down == limit and not @takes(diameter, distance)
  Reading { diameter, limit, distance: if is_false_tie { rounded_down + 1 } else { rounded_down } }
}

// The angle that the gauge fills, in radians.
pub fn Gauge.angle(self) -> F64 {
  2.0 * (F64(@factor) / F64(square_feet_per_acre)).sqrt().asin()
}

// How wide a trunk looks, to the nearest slice.
pub fn Gauge.apparent_width(self, diameter: Diameter, distance: SquaredDistance) -> Int {
  require distance > 0

  // The eye is never misled. Only a trunk that looks as wide as the gauge could go either way.
  claim if result > gauge_slices { @takes(diameter, distance) }
  claim if result < gauge_slices { not @takes(diameter, distance) }

  halves = 2 * gauge_slices
  ((halves * halves * 605 * diameter * diameter / (8 * @factor * distance)).isqrt() + 1) / 2
}

// A tree never drops out of a sample by being nearer or thicker.
pub proof fn nearer_and_thicker_stays_in(
  gauge: Gauge,
  thin: Diameter,
  thick: Diameter,
  near: SquaredDistance,
  far: SquaredDistance,
) {
  require thin <= thick, near <= far
  claim if gauge.takes(thin, far) { gauge.takes(thick, near) }
}
