import ./cruises { Route, careless_cruise, cruise_of_wood_7, holding, staking }
import ./direct
import ./fixtures { small_wood, thinned }
import ./gauge { Gauge }
import ./ground { Spot }
import ./growth
import ./plain
import ./readback { Outcome, number_after }
import ./stakes { Grid }
import ./typing { after_keys, careless_keys, end, escape, pine_and_oak, press, review_after, right }
import ./wood { Cover, Wood }

const cause_titles: List<Text> = ["Miscounts", "Choice of points", "Sampling luck"]

// How far a cause's bar runs toward "high", or toward "low" if it's negative.
fn bar_length(title: Str, screen: Str) -> Int {
  rows = screen.lines()
  row = rows.first_where(row => row.starts_with(title)) else panic("each cause has a row")
  (low, some(high)) = row.cut_text("│") else panic("a bar has an axis")
  expect low.contains(" low ") and high.ends_with(" high")
  high.count("■") - low.count("■")
}

fn normal_range(screen: Str) -> F64 {
  number_after("±", screen.cut_text("Sampling luck").1 else panic("luck has a row"))
}

test "there's no review without a point" {
  expect after_keys("r").screen.contains("nothing to review")
}

test "the review shows the estimate, the truth and each cause" {
  screen = after_keys("{careless_keys}r").screen
  expect screen.contains("Your estimate       40.0 sq ft/acre, or 240 sq ft in all, from 1 point")
  expect screen.contains("True total           1.2 sq ft/acre, or 7 sq ft in all, from all 5 trees")
  expect screen.contains("Error              +38.8")
  expect screen.contains("Miscounts          -20.0")
  expect screen.contains("Choice of points    +0.4")
  expect screen.contains("Sampling luck      +58.4")
  expect screen.contains("2 missed and 1 wrongly counted")
  expect screen.contains("It takes more points") and screen.contains("drawn to big trunks")
}

test "a new review starts at its first page" {
  screen = after_keys("{careless_keys}r{right}{end}{escape}r").screen
  expect screen.contains("True total")
}

test "after a review she can take more points, or start again in a new wood" {
  more = after_keys("{careless_keys}r{escape}L")
  expect more.state.points.size == 1 and more.screen.contains("close to point 1")
  fresh = after_keys("g\rlll\rrny").state
  expect fresh.points.is_empty() and fresh.activity is :walking and fresh.gauge is :wide
  expect fresh.wood == growth.grow(fresh.seed)
}

test "the largest cause fills its side of the axis, and the others are in proportion" {
  // The shares are -20.0, +0.4 and +58.4.
  screen = press(holding(:medium, small_wood), "\r l ll\rr").screen
  expect cause_titles.map(title => bar_length(title, screen)) == [-7, 1, 20]
  expect screen.contains(" ■■■■■■■│ ") and screen.contains(" │■ ")
}

test "small errors have small bars, and no error has none" {
  // The shares are 0.0, +0.4 and -1.6, and a full bar would be 30.
  screen = press(holding(:medium, small_wood), "LLLL\r\rr").screen
  expect cause_titles.map(title => bar_length(title, screen)) == [0, 1, -2]
}

test "each figure and bar in the summary agrees with plain working, with any gauge" (
  seed: growth.Seed,
  gauge: Gauge,
  route: Route,
) {
  set_time_limit(120s)
  state = careless_cruise(gauge, thinned(growth.grow(seed)), route)
  if not state.points.is_empty() { check_summary(state) }
}

test "the summary agrees with plain working while stakes remain" (
  seed: growth.Seed,
  gauge: Gauge,
  grid: Grid,
  anchor: Spot,
) {
  set_time_limit(120s)
  var state = staking(gauge, grid, Wood { ..thinned(growth.grow(seed)), anchor })
  for stake in plain.stakes(state.wood, grid)[..3] { direct.take_careless_point(edit state, stake) }
  check_summary(state)
  expect choice_notes(press(state, "r")) == ["You have taken 3 of {grid.stakes} stakes."]
}

test "the summary and its 95% limits agree with plain working once every stake is taken" (
  seed: growth.Seed,
  gauge: Gauge,
  grid: Grid,
  anchor: Spot,
) {
  set_time_limit(120s)
  var state = staking(gauge, grid, Wood { ..thinned(growth.grow(seed)), anchor })
  for stake in reverse plain.stakes(state.wood, grid) {
    direct.take_careless_point(edit state, stake)
  }

  check_summary(state)
  expect choice_notes(press(state, "r")) == ["None. The grid chose your points."]

  screen = press(state, "r").screen
  tallies = state.points.map(point => F64(point.circles.sum(circle => circle.counted.size)))
  margin = number_after("95% limits ±", screen)
  expect margin.is_near(plain.margin(gauge, tallies), 0.0501)
  expect number_after("95% limits ±", press(state, "").screen) == margin
  holds = number_after("Error", screen).abs() <= margin
  expect screen.contains(if holds { "hold the true total" } else { "miss the true total" })
}

fn check_summary(state: App) {
  screen = press(state, "r").screen
  figures = plain.figures(state.wood, state.gauge, state.grid, state.points)

  // A total is rounded to a tenth, and a share is the difference of two such totals.
  rounding = 0.0501
  expect number_after("Your estimate", screen).is_near(figures.estimate, rounding)
  expect number_after("True total", screen).is_near(figures.truth, rounding)
  expect normal_range(screen).is_near(figures.luck_range, rounding)
  expect number_after("Error", screen).is_near(figures.estimate - figures.truth, 2.0 * rounding)

  shown = cause_titles.map(title => number_after(title, screen))
  expect shown.sum().is_near(number_after("Error", screen), 1e-9)
  for place, share in [figures.miscounts, figures.choice, figures.luck] {
    expect shown[place].is_near(share, 2.0 * rounding)
    bar = bar_length(cause_titles[place], screen)
    expect (bar < 0) == (shown[place] < 0.0) and (bar > 0) == (shown[place] > 0.0)
  }
}

test "ordinary luck at a spot doesn't become rare because she takes the spot again" {
  times = each(1, 6)
  screen = press(holding(:medium, growth.grow(7)), "\r\ry".repeat(times) + "r").screen
  expect number_after("Sampling luck", screen) == 52.1
  expect screen.contains("Ordinary: ±93.5")
}

test "the normal range agrees with plain working where the points' circles overlap" {
  gauge = each(Gauge.all)
  route = [(50, 30), (52, 31), (55, 34), (60, 30)].map(((column, row)) => Spot { column, row })
  state = careless_cruise(gauge, thinned(growth.grow(1)), route)
  range = plain.figures(state.wood, gauge, none, state.points).luck_range
  expect state.points.size == 4
  expect number_after("±", press(state, "r").screen).is_near(range, 0.0501)
}

// The rows between the bar for choice of points and the one for luck.
fn choice_notes(shown: Outcome) -> List<Text> {
  rows = shown.rows()
  choice = rows.find_where(row => row.starts_with("Choice of points")) else panic("it has a row")
  luck = rows.find_where(row => row.starts_with("Sampling luck")) else panic("it has a row")
  rows[choice + 1..luck].filter(row => not row.is_blank())
}

test "points on poor ground aren't praised, and the stand that she left out is named" {
  shown = review_after(10, [(10, 5), (0, -15), (5, 10), (-15, -15)])
  expect number_after("Choice of points", shown.screen) == -46.9
  expect number_after("True total", shown.screen) == 114.4
  expect choice_notes(shown) == [
    "Your points' ground is poorer than the wood as a whole.",
    "Old pine is 20% of the wood, but has 0 of your 4 points.",
  ]
}

test "points on rich ground aren't praised, and their notes leave room for luck's" {
  shown = review_after(4, pine_and_oak)
  expect number_after("Choice of points", shown.screen) == 40.6
  expect number_after("True total", shown.screen) == 112.6
  expect choice_notes(shown) == [
    "Your points' ground is richer than the wood as a whole.",
    "Young birch is 10% of the wood, but has 0 of your 4 points.",
    "Cutover is 20% of the wood, but has 0 of your 4 points.",
  ]
  expect shown.screen.contains("is normal here. Four times the points would halve that.")
}

test "a point in every stand isn't enough for praise" {
  shown = review_after(7, [(-5, -10), (-5, 15), (-30, -10), (-5, 5)])
  expect number_after("Choice of points", shown.screen) == -16.1
  expect number_after("True total", shown.screen) == 105.7
  expect choice_notes(shown) == ["Your points' ground is poorer than the wood as a whole."]
}

test "points that stand for the wood are praised, though a small stand has none" {
  shown = review_after(7, [(0, -5), (25, 0), (0, 15), (5, -5)])
  expect shown.state.points.all(point => shown.state.wood.cover_at(point.spot) is not :cutover)
  expect number_after("Choice of points", shown.screen) == 3.3
  expect choice_notes(shown) == ["Well spread. Each stand is within a point of its fair share."]
}

type PointCount = Int where 4 <= it <= 7
type Percent = Int where 0 <= it < 100

// Spots that are off the edge, and shared among the stands by their area. Random ones seldom are.
fn fair_route(wood: Wood, gauge: Gauge, count: PointCount, start: Percent) -> List<Spot> {
  inner = ground.all_spots().filter(spot => not plain.is_near_edge(gauge, spot))
  by_stand = inner.sorted_by(spot => Int(plain.cover(wood, spot)))
  List.filled_by(count, place => by_stand[(100 * place + start) * by_stand.size / (100 * count)])
}

test "the notes on choice of points agree with plain working, and with the figures above them" (
  seed: growth.Seed,
  gauge: Gauge,
  count: PointCount,
  start: Percent,
) {
  set_time_limit(120s)
  wood = growth.grow(seed)
  state = careless_cruise(gauge, wood, fair_route(wood, gauge, count, start))
  shown = press(state, "r")
  notes = choice_notes(shown)
  if not plain.are_evenly_spread(wood, gauge, state.points) {
    expect not notes.any(note => note.contains("Well spread") or note.contains("ground is"))
    return
  }

  choice = (10.0 * number_after("Choice of points", shown.screen)).round()
  truth = (10.0 * number_after("True total", shown.screen)).round()
  if choice.abs() <= truth / 10.0 {
    expect notes == ["Well spread. Each stand is within a point of its fair share."]
    return
  }

  ground_is = if choice > 0.0 { "richer" } else { "poorer" }
  left_out = Cover.all.filter(cover => plain.points_in(wood, cover, state.points) == 0)
  expect notes[0] == "Your points' ground is {ground_is} than the wood as a whole."
  expect notes[1..] == left_out.map(cover => {
    share = plain.percent(wood, cover)
    "{cover.title} is {share}% of the wood, but has 0 of your {state.points.size} points."
  })
}

test "while stakes remain, the error is split as in a free cruise" {
  walking = press(cruise_of_wood_7(2), "")
  shown = press(walking.state, "r")
  expect walking.screen.contains("Tallies: 6 10")
  expect number_after("Your estimate", shown.screen) == 160.0
  expect cause_titles.map(title => number_after(title, shown.screen)) == [0.0, 48.6, 5.7]
  expect choice_notes(shown) == ["You have taken 2 of 6 stakes."]
  expect not walking.screen.contains("limits") and not shown.screen.contains("limits")
}

// The estimate, the three shares of its error, and luck's normal range.
fn summary_figures(screen: Str) -> List<F64> {
  shares = cause_titles.map(title => number_after(title, screen))
  [number_after("Your estimate", screen)] + shares + [normal_range(screen)]
}

test "with all six stakes counted faultlessly, the whole error is luck" {
  walking = press(cruise_of_wood_7(6), "")
  shown = press(walking.state, "r")
  expect walking.screen.contains("Tallies: 6 10 6 5 1 9") and walking.screen.contains("No stakes")
  expect summary_figures(shown.screen) == [123.3, 0.0, 0.0, 17.6, 44.3]
  expect walking.screen.contains("95% limits ±66.9")
  expect shown.screen.contains("95% limits ±66.9 hold the true total")
  expect choice_notes(shown) == ["None. The grid chose your points."]

  fresh = press(shown.state, "ny").state
  expect fresh.wood.trees != shown.state.wood.trees and fresh.untaken_stakes().size == 6
}

test "trees that she passes over at the mirages are miscounts, and don't change her luck" {
  walking = press(cruise_of_wood_7(6, careful_circles: 1), "")
  screen = press(walking.state, "r").screen
  expect walking.screen.contains("Tallies: 3 7 3 5 1 9")
  expect summary_figures(screen) == [93.3, -30.0, 0.0, 17.6, 44.3]
  expect screen.contains("9 missed and 0 wrongly counted")
  expect screen.contains("95% limits ±61.8")
}

test "if she counts nothing, her limits have no width, and miss the true total" {
  screen = press(cruise_of_wood_7(6, careful_circles: 0), "r").screen
  expect screen.contains("95% limits ±0.0 miss the true total")
}

test "fifteen stakes from the south-east corner, with factor 10" {
  start = staking(:narrow, :fine, cruises.wood_7(Spot { column: 109, row: 65 }))
  state = direct.take_stakes(start, start.untaken_stakes())
  screen = press(state, "r").screen
  expect state.points.map(point => point.tally())
    == [19, 10, 10, 15, 21, 6, 1, 14, 1, 4, 7, 8, 9, 9, 5]
  expect summary_figures(screen) == [92.7, 0.0, 0.0, -13.0, 18.4]
  check_summary(state)
  expect screen.contains("95% limits ±32.7 hold the true total")
}

test "ten stakes with factor 40, one of which has moved" {
  state = cruises.wide_cruise_of_ten_stakes()
  expect state.points[2].spot == Spot { column: 56, row: 8 }
  expect state.points.map(point => point.tally()) == [6, 1, 6, 3, 7, 1, 0, 1, 4, 3]
  refused = press(state, "\r")
  expect refused.rows().has("You've taken this stake. No stakes are left. Press r for the review.")

  shown = press(refused.state, "r")
  expect number_after("Your estimate", shown.screen) == 128.0
  expect shown.rows().has("Your 95% limits ±71.1 hold the true total.")
  expect luck_and_note(shown) == (22.3, ordinary("37.7"))
}

// The review of a faultless cruise that has taken every stake.
fn whole_grid_review(seed: growth.Seed, gauge: Gauge, grid: Grid, anchor: Spot) -> Outcome {
  start = staking(gauge, grid, Wood { ..growth.grow(seed), anchor })
  press(direct.take_stakes(start, start.untaken_stakes()), "r")
}

// Luck's share of the error, and the note below it.
fn luck_and_note(shown: Outcome) -> (F64, Text) {
  rows = shown.rows()
  luck = rows.find_where(row => row.starts_with("Sampling luck")) else panic("it has a row")
  (number_after("Sampling luck", shown.screen), rows[luck + 1])
}

fn ordinary(range: Str) -> Text {
  "Ordinary: ±{range} is normal here. Four times the points would halve that."
}

fn rare_by_grid(range: Str) -> Text {
  "Beyond the normal ±{range}. That's rare luck, and none of your doing."
}

test "luck that's common in her wood is ordinary, though her limits miss" {
  shown = whole_grid_review(64, :narrow, :coarse, Spot { column: 40, row: 10 })
  expect number_after("Your estimate", shown.screen) == 175.0
  expect number_after("True total", shown.screen) == 117.7
  expect shown.screen.contains("Your 95% limits ±35.6 miss the true total.")
  expect luck_and_note(shown) == (57.3, ordinary("74.0"))
}

fn luck_in_wood_7(grid: Grid, column: ground.Column, row: ground.Row) -> (F64, Text) {
  luck_and_note(whole_grid_review(7, :medium, grid, Spot { column, row }))
}

test "a whole grid's luck is ordinary up to its range, and rare beyond it" {
  expect luck_in_wood_7(:coarse, 1, 4) == (44.3, ordinary("44.3"))
  expect luck_in_wood_7(:coarse, 0, 6) == (51.0, rare_by_grid("44.3"))
  expect luck_in_wood_7(:fine, 1, 1) == (-8.4, ordinary("21.0"))
}

test "rare luck at the one stake that she has taken isn't her doing, as it may be at a free point" {
  wood = Wood { ..growth.grow(12), anchor: Spot { column: 55, row: 33 } }
  staked = press(staking(:medium, :coarse, wood), "\r\ryr")
  expect number_after("Choice of points", staked.screen) == 22.3
  expect luck_and_note(staked) == (136.1, rare_by_grid("107.8"))

  free = press(holding(:medium, wood), "\r\ryr")
  expect free.screen.contains("Rare luck, or were you drawn to big trunks?")
}
