// Luck's normal range once every stake is taken.
import ./gauge { Gauge }
import ./ground { Spot }
import ./stakes { Grid }
import ./survey
import ./tally
import ./wood { Wood }

// A grid can fall in step with the stands, so no formula gives its range. This tries every anchor.
pub fn range(wood: Wood, gauge: Gauge, grid: Grid) -> Int {
  claim is_range(result, wood, gauge, grid, grid.layouts(wood))

  counts = survey.tally_everywhere(wood, gauge, grid)
  truth = wood.true_area()
  layouts = grid.layouts(wood)
  lucks = layouts.map(layout => {
    trees = layout.sum(stake => counts[stake.index()])
    prove trees == layout.sum(stake => survey.belonging(wood, gauge, grid, stake))
    (tally.area_from_count(gauge, trees, grid.stakes) - truth).abs()
  })

  prove lucks == layouts.map(layout => luck_of(layout, wood, gauge, grid).abs())
  ninety_fifth_percentile(lucks)
}

// The least figure that at most one in twenty of these are above.
fn ninety_fifth_percentile(figures: [Int]) -> Int {
  require not figures.is_empty()
  claim 20 * figures.count(figure => figure > result) <= figures.size
  claim 20 * figures.count(figure => figure >= result) > figures.size

  figures.sorted()[figures.size - 1 - figures.size / 20]
}

// Whether luck, high or low, is beyond this many tenths in at most one in twenty of these layouts
// of stakes, and would be in more with a narrower range.
pub spec fn is_range(
  tenths: Int,
  wood: Wood,
  gauge: Gauge,
  grid: Grid,
  layouts: [List<Spot>],
) -> Bool {
  lucks = layouts.map(layout => luck_of(layout, wood, gauge, grid).abs())
  20 * lucks.count(luck => luck > tenths) <= layouts.size
    and 20 * lucks.count(luck => luck >= tenths) > layouts.size
}

// What a faultless count at these stakes reads, to the nearest tenth, less the true total.
spec fn luck_of(layout: [Spot], wood: Wood, gauge: Gauge, grid: Grid) -> Int {
  trees = layout.sum(stake => survey.belonging(wood, gauge, grid, stake))
  (20 * gauge.factor * trees + grid.stakes) / (2 * grid.stakes) - wood.true_area()
}
