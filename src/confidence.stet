// How sure she can be of her estimate, going by her own tallies. The wood plays no part.
import ./gauge { Gauge }
import ./stakes { Grid }
import ./tally { Point }
import ./words { tenths }

// Student's t for 95% limits from this many points, in thousandths.
table student_t(grid: Grid) -> Int {
  :coarse   => 2571
  :middling => 2262
  :fine     => 2145
}

// How far her 95% limits run to either side of her estimate, in tenths of a square foot per acre.
pub fn margin_of_error(gauge: Gauge, grid: Grid?, points: [Point]) -> Int? {
  claim (result is not none) == (grid is some(laid) and points.size == laid.stakes)
  claim if result is some(margin) {
    is_margin_of(
      margin,
      gauge,
      points.map(point => point.circles.sum(circle => circle.counted.size)),
    )
  }

  laid = grid else return none
  if not stakes.are_all_taken(laid, points.size) { return none }
  from_tallies(gauge, laid, points.map(point => point.tally()))
}

// It's worked in whole numbers, as squares, so that a half rounds the same way on every machine.
fn from_tallies(gauge: Gauge, grid: Grid, tallies: [Int]) -> Int {
  require tallies.size == grid.stakes
  claim is_margin_of(result, gauge, tallies)

  count = grid.stakes
  scatter = count * tallies.sum(tally => tally * tally) - tallies.sum() * tallies.sum()
  scale = 2 * gauge.factor * student_t(grid)
  halves = (scale * scale * scatter / (100 * 100 * count * count * (count - 1))).isqrt()
  (halves + 1) / 2
}

// Whether this is the factor, times t, times the tallies' sample standard deviation, over the root
// of their number, to the nearest tenth.
pub spec fn is_margin_of(margin: Int, gauge: Gauge, tallies: [Int]) -> Bool {
  n = tallies.size
  t = if n == 6 { 2571 } else if n == 10 { 2262 } else { 2145 }

  // The square of the exact margin, in tenths, is `above / below`.
  above = gauge.factor * gauge.factor * t * t
    * (n * tallies.sum(tally => tally * tally) - tallies.sum() * tallies.sum())
  below = 10_000 * n * n * (n - 1)
  margin >= 0
    and (margin == 0 or (2 * margin - 1) * (2 * margin - 1) * below <= 4 * above)
    and 4 * above < (2 * margin + 1) * (2 * margin + 1) * below
}

pub fn title(margin: Int) -> Text { "95% limits ±{tenths(margin)}" }
