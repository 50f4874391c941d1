// Splits the error in an estimate into miscounts, choice of points and luck.
import math { pi }
import ./gauge { Gauge }
import ./ground { Spot }
import ./stakes { Grid }
import ./survey { Usual }
import ./tally { Point }
import ./wood { Wood }

// Four figures lead from the truth to her estimate, and each step between them has one cause. All
// are trunk area per acre, in tenths of a square foot.
pub data Causes {
  truth: Int,
  // What points on the kinds of ground that she chose read on average. For a whole grid, it's the
  // truth.
  expected: Int,
  // What her own points read when they're counted without a fault.
  faultless: Int,
  estimate: Int,
  // Luck stays within this about 19 times in 20.
  luck_range: Int,
}

pub fn Causes.choice(self) -> Int { @expected - @truth }

pub fn Causes.luck(self) -> Int { @faultless - @expected }

pub fn Causes.miscounts(self) -> Int { @estimate - @faultless }

pub fn Causes.error(self) -> Int {
  claim result == @miscounts() + @choice() + @luck()

  @estimate - @truth
}

// `usual` has what each point's terrain usually reads.
pub fn find(wood: Wood, gauge: Gauge, points: [Point], usual: [Usual]) -> Causes {
  require not points.is_empty(), usual.size == points.size
  claim result.truth == wood.true_area()
  claim result.estimate == tally.estimate(gauge, points)
  claim is_worth_of_slips(result.miscounts(), wood, gauge, points)

  // Choice of points takes her from the truth to what her kinds of ground usually read.
  spec usual_trees = usual.sum(one => one.mean) / F64(points.size)
  claim is_area_of(result.truth + result.choice(), gauge, usual_trees)

  // A perfect count is never charged with a miscount.
  claim if every point in points { point.tally() == point.belonging(wood, gauge) } {
    result.miscounts() == 0
  }

  Causes {
    truth: wood.true_area(),
    expected: area(gauge, usual.sum(one => one.mean) / F64(points.size)),
    faultless: faultless(wood, gauge, points),
    estimate: tally.estimate(gauge, points),
    luck_range: area(gauge, 2.0 * standard_error(gauge, points, usual)),
  }
}

// Once she has taken every stake, she has had no choice of points.
pub fn of_whole_grid(wood: Wood, gauge: Gauge, grid: Grid, points: [Point]) -> Causes {
  require not points.is_empty()
  claim result.truth == wood.true_area() and result.choice() == 0
  claim result.estimate == tally.estimate(gauge, points)
  claim is_worth_of_slips(result.miscounts(), wood, gauge, points)

  // A perfect count is never charged with a miscount.
  claim if every point in points { point.tally() == point.belonging(wood, gauge) } {
    result.miscounts() == 0
  }

  Causes {
    truth: wood.true_area(),
    expected: wood.true_area(),
    faultless: faultless(wood, gauge, points),
    estimate: tally.estimate(gauge, points),
    luck_range: grid_luck_range(wood, gauge, grid),
  }
}

// A grid can fall in step with the stands, so no formula gives its range. This tries every anchor.
fn grid_luck_range(wood: Wood, gauge: Gauge, grid: Grid) -> Int {
  claim is_luck_range(result, wood, gauge, grid, grid.layouts(wood))

  counts = survey.tally_everywhere(wood, gauge, grid)
  truth = wood.true_area()
  layouts = grid.layouts(wood)
  lucks = layouts.map(layout => {
    trees = layout.sum(stake => counts[stake.index()])
    prove trees == layout.sum(stake => survey.belonging(wood, gauge, grid, stake))
    (tally.area_from_count(gauge, trees, grid.stakes) - truth).abs()
  })

  prove lucks == layouts.map(layout => luck_of(layout, wood, gauge, grid).abs())
  ninety_fifth_percentile(lucks)
}

// The least figure that at most one in twenty of these are above.
fn ninety_fifth_percentile(figures: [Int]) -> Int {
  require not figures.is_empty()
  claim 20 * figures.count(figure => figure > result) <= figures.size
  claim 20 * figures.count(figure => figure >= result) > figures.size

  figures.sorted()[figures.size - 1 - figures.size / 20]
}

fn faultless(wood: Wood, gauge: Gauge, points: [Point]) -> Int {
  tally.area_from_count(gauge, points.sum(point => point.belonging(wood, gauge)), points.size)
}

// The standard error of her mean count. Points that reach the same ground tend to be lucky
// together, so they narrow it less than points that are well apart.
fn standard_error(gauge: Gauge, points: [Point], usual: [Usual]) -> F64 {
  var variance = 0.0
  for first, one in points {
    for second, other in points {
      if_coincident = (usual[first].variance * usual[second].variance).sqrt()
      variance += overlap(gauge, one.spot, other.spot) * if_coincident
    }
  }

  variance.sqrt() / F64(points.size)
}

// The share of the ground within the gauge's reach of one spot that's also within reach of another.
fn overlap(gauge: Gauge, one: Spot, other: Spot) -> F64 {
  gap = F64(one.center().squared_distance(other.center())).sqrt() / F64(2 * gauge.reach())
  if gap >= 1.0 { return 0.0 }
  (gap.acos() - gap * (1.0 - gap * gap).sqrt()) * 2.0 / pi
}

// Whether this is what the trees that she counted too many or too few are worth, to within a tenth.
pub spec fn is_worth_of_slips(tenths: Int, wood: Wood, gauge: Gauge, points: [Point]) -> Bool {
  counted = points.sum(point => point.circles.sum(circle => circle.counted.size))
  belonging = points.sum(point => {
    point.circles.sum(circle => wood.trees.count(tree => tree.is_in(gauge, circle.station)))
  })

  (tenths * points.size - 10 * gauge.factor * (counted - belonging)).abs() <= points.size
}

// Whether luck, high or low, is beyond this range in at most one in twenty of these layouts of
// stakes, and would be in more with a narrower range.
pub spec fn is_luck_range(
  range: Int,
  wood: Wood,
  gauge: Gauge,
  grid: Grid,
  layouts: [List<Spot>],
) -> Bool {
  lucks = layouts.map(layout => luck_of(layout, wood, gauge, grid).abs())
  20 * lucks.count(luck => luck > range) <= layouts.size
    and 20 * lucks.count(luck => luck >= range) > layouts.size
}

// What a faultless count at these stakes reads, to the nearest tenth, less the true total.
spec fn luck_of(layout: [Spot], wood: Wood, gauge: Gauge, grid: Grid) -> Int {
  trees = layout.sum(stake => survey.belonging(wood, gauge, grid, stake))
  (20 * gauge.factor * trees + grid.stakes) / (2 * grid.stakes) - wood.true_area()
}

// Whether this is the factor times a mean count, to the nearest tenth. No wood has a million trees.
pub spec fn is_area_of(tenths: Int, gauge: Gauge, trees: F64) -> Bool {
  if 0.0 <= trees <= 1e6 {
    (F64(tenths) - 10.0 * F64(gauge.factor) * trees).abs() <= 0.501
  }
}

fn area(gauge: Gauge, trees: F64) -> Int {
  claim is_area_of(result, gauge, trees)

  (trees * F64(10 * gauge.factor)).round().to_int() else panic("a mean count is finite")
}
