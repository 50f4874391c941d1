// Splits the error in an estimate into miscounts, choice of points and luck.
import ./gauge { Gauge }
import ./survey { Usual }
import ./tally { Point }
import ./wood { Wood }

// Four figures lead from the truth to her estimate, and each step between them has one cause. All
// are trunk area per acre, in tenths of a square foot.
pub data Causes {
  truth: Int,
  // What points on the kinds of ground that she chose read on average.
  expected: Int,
  // What her own points read when they're counted without a fault.
  faultless: Int,
  estimate: Int,
  // Luck stays within this about 19 times in 20, if the points are well apart.
  luck_range: Int,
}

pub fn Causes.choice(self) -> Int { @expected - @truth }

pub fn Causes.luck(self) -> Int { @faultless - @expected }

pub fn Causes.miscounts(self) -> Int { @estimate - @faultless }

pub fn Causes.error(self) -> Int {
  claim result == @miscounts() + @choice() + @luck()

  @estimate - @truth
}

// `usual` has what each point's terrain usually reads.
pub fn find(wood: Wood, gauge: Gauge, points: [Point], usual: [Usual]) -> Causes {
  require not points.is_empty(), usual.size == points.size
  claim result.truth == wood.true_area()
  claim result.estimate == tally.estimate(gauge, points)
  claim is_worth_of_slips(result.miscounts(), wood, gauge, points)

  // Choice of points takes her from the truth to what her kinds of ground usually read.
  spec usual_trees = usual.sum(one => one.mean) / F64(points.size)
  claim is_area_of(result.truth + result.choice(), gauge, usual_trees)

  // A perfect count is never charged with a miscount.
  claim if every point in points { point.counted.size == wood.sample(gauge, point.spot).size } {
    result.miscounts() == 0
  }

  belonging = points.sum(point => wood.sample(gauge, point.spot).size)
  Causes {
    truth: wood.true_area(),
    expected: area(gauge, usual.sum(one => one.mean) / F64(points.size)),
    faultless: tally.area_from_count(gauge, belonging, points.size),
    estimate: tally.estimate(gauge, points),
    luck_range: area(gauge, 2.0 * usual.sum(one => one.variance).sqrt() / F64(points.size)),
  }
}

// Whether this is what the trees that she counted too many or too few are worth, to within a tenth.
pub spec fn is_worth_of_slips(tenths: Int, wood: Wood, gauge: Gauge, points: [Point]) -> Bool {
  counted = points.sum(point => point.counted.size)
  belonging = points.sum(point => wood.trees.count(tree => tree.is_in(gauge, point.spot)))
  (tenths * points.size - 10 * gauge.factor * (counted - belonging)).abs() <= points.size
}

// Whether this is the factor times a mean count, to the nearest tenth. No wood has a million trees.
pub spec fn is_area_of(tenths: Int, gauge: Gauge, trees: F64) -> Bool {
  if 0.0 <= trees <= 1e6 {
    (F64(tenths) - 10.0 * F64(gauge.factor) * trees).abs() <= 0.501
  }
}

fn area(gauge: Gauge, trees: F64) -> Int {
  claim is_area_of(result, gauge, trees)

  (trees * F64(10 * gauge.factor)).round().to_int() else panic("a mean count is finite")
}
