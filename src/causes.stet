// Splits the error in an estimate into miscounts, choice of points and luck.
import ./gauge { Gauge }
import ./grid_luck
import ./point_luck
import ./stakes { Grid }
import ./survey { Usual }
import ./tally { Point }
import ./wood { Wood }

// Four figures lead from the truth to her estimate, and each step between them has one cause. All
// are trunk area per acre, in tenths of a square foot.
pub data Causes {
  truth: Int,
  // What points on the kinds of ground that she chose read on average. For a whole grid, it's the
  // truth.
  expected: Int,
  // What her own points read when they're counted without a fault.
  faultless: Int,
  estimate: Int,
  // Luck stays within this about 19 times in 20.
  luck_range: Int,
}

pub fn Causes.choice(self) -> Int { @expected - @truth }

pub fn Causes.luck(self) -> Int { @faultless - @expected }

pub fn Causes.miscounts(self) -> Int { @estimate - @faultless }

pub fn Causes.error(self) -> Int {
  claim result == @miscounts() + @choice() + @luck()

  @estimate - @truth
}

// `usual` has what each point's terrain usually reads.
pub fn find(wood: Wood, gauge: Gauge, grid: Grid?, points: [Point], usual: [Usual]) -> Causes {
  require not points.is_empty(), usual.size == points.size
  claim result.truth == wood.true_area()
  claim result.estimate == tally.estimate(gauge, points)
  claim is_worth_of_slips(result.miscounts(), wood, gauge, points)

  // Once she has taken every stake, she has had no choice of points. Otherwise it takes her from
  // the truth to what her kinds of ground usually read.
  spec usual_trees = usual.sum(one => one.mean) / F64(points.size)
  claim if grid is some(laid) and points.size == laid.stakes {
    result.choice() == 0
  } else {
    tally.is_area_of(result.truth + result.choice(), gauge, usual_trees)
  }

  // A perfect count is never charged with a miscount.
  claim if every point in points { point.tally() == point.belonging(wood, gauge) } {
    result.miscounts() == 0
  }

  truth = wood.true_area()
  (expected, luck_range) = if grid is some(laid) and stakes.are_all_taken(laid, points.size) {
    (truth, grid_luck.range(wood, gauge, laid))
  } else {
    mean = usual.sum(one => one.mean) / F64(points.size)
    (tally.area_from_mean(gauge, mean), point_luck.range(gauge, points, usual))
  }

  belonging = points.sum(point => point.belonging(wood, gauge))
  Causes {
    truth,
    expected,
    faultless: tally.area_from_count(gauge, belonging, points.size),
    estimate: tally.estimate(gauge, points),
    luck_range,
  }
}

// Whether this is what the trees that she counted too many or too few are worth, to within a tenth.
pub spec fn is_worth_of_slips(tenths: Int, wood: Wood, gauge: Gauge, points: [Point]) -> Bool {
  counted = points.sum(point => point.circles.sum(circle => circle.counted.size))
  belonging = points.sum(point => {
    point.circles.sum(circle => wood.trees.count(tree => tree.is_in(gauge, circle.station)))
  })

  (tenths * points.size - 10 * gauge.factor * (counted - belonging)).abs() <= points.size
}
