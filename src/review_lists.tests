import ./cruises { Route, at_corner_stake, careless_cruise, holding, staking }
import ./direct
import ./fixtures { oak, small_wood, thinned, wood_of }
import ./gauge { Gauge }
import ./ground { Spot, Station }
import ./growth { Seed }
import ./plain
import ./readback { Outcome, drawn_width, words_from_column }
import ./typing {
  after_keys, careless_keys, down, end, escape, keys_for_empty_point, pine_and_oak, press, right,
}
import ./wood { Cover, Wood }

test "the review lists each miscounted tree, with its measurements" {
  rows = after_keys("{careless_keys}r{right}").rows()
  expect rows.filter(row => row.contains(" ft ")) == [
    "1 2 20.0 in 30.0 ft 38.8 ft missed hidden",
    "1 3 10.0 in 19.5 ft 19.4 ft wrongly counted a close call",
    "1 4 10.0 in 19.4 ft 19.4 ft missed a close call",
  ]
  expect rows.any(row => row.contains("look behind wide trunks"))
  expect after_keys("{careless_keys}r{right}{down}").screen.contains("as the gauge, tape it")
}

test "a list that's longer than the screen scrolls to its end" {
  keys = careless_keys.repeat(12) + "r{right}"
  expect after_keys(keys).screen.contains("Miscounted trees (36)")
  expect after_keys(keys + end).rows().any(row => row.starts_with("12 4 10.0 in"))
}

test "a faultless cruise has no trees to list" {
  expect after_keys("\r ddl ll l\rr{right}").screen.contains("You missed no tree")
}

// With factor 10, from the middle of the wood, and then from 30 feet east of it:
const two_point_wood = wood_of([
  oak(-150, 0, 240),   // Tag 1 is plainly in from both.
  oak(-300, 0, 200),   // Tag 2 is in and hidden behind tag 1, and then out.
  oak(100, 0, 60),     // Tag 3 is plainly in, and then out, where it partly hides tag 1.
  oak(300, 270, 100),  // Tag 4 is out, and then just in.
])

// She counts tag 1 at her first point and tag 3 at her second, walks off, and selects this row.
fn selecting(row: Size) -> Outcome {
  press(holding(:narrow, two_point_wood), "\rl \ryL\rll \ryJr{right}" + down.repeat(row))
}

test "each miscount is measured and explained from its own point" {
  expect selecting(0).rows().filter(row => row.contains(" ft ")) == [
    "1 2 20.0 in 30.0 ft 55.0 ft missed hidden",
    "1 3 6.0 in 10.0 ft 16.5 ft missed plain to see",
    "2 1 24.0 in 45.0 ft 66.0 ft missed partly hidden",
    "2 3 6.0 in 20.0 ft 16.5 ft wrongly counted plain to see",
    "2 4 10.0 in 27.0 ft 27.5 ft missed a close call",
  ]
}

test "the lesson is that of the selected miscount" {
  for row, lesson in ["look behind", "whole circle", "both edges", "whole circle", "tape it"] {
    expect selecting(row).screen.contains(lesson)
  }
}

// The gauge is 12 half cells wide, so a trunk's width is 12 times its limit over its distance.
test "the picture has all of the selected tree behind the gauge, as wide as it looked" {
  for row, width in [22, 20, 18, 10, 12] {
    screen = selecting(row).screen
    expect drawn_width(screen) == width and screen.contains("█▐▌█")
  }
}

test "the picture steps aside for the selected tree, though an earlier one needs no step" {
  shown = press(holding(:medium, small_wood), "\r\ryr{right}{down}")
  expect shown.screen.contains("look behind") and drawn_width(shown.screen) == 16
}

test "the picture ticks the trees that she counted at the selected point" {
  expect selecting(3).screen.contains("█✓█")
  expect not selecting(each(1, 2)).screen.contains("█✓█")
}

test "the list has just the trees that plain working finds, and the picture follows it" (
  seed: Seed,
  gauge: Gauge,
  route: Route,
) {
  set_time_limit(120s)
  state = careless_cruise(gauge, growth.grow(seed), route)
  if not state.points.is_empty() { check_miscount_rows(state) }
}

test "the list has just the trees that plain working finds at mirages" (
  seed: Seed,
  gauge: Gauge,
  anchor: Spot,
) {
  set_time_limit(120s)
  wood = Wood { ..growth.grow(seed), anchor: cruises.toward_corner(anchor) }
  var state = staking(gauge, :coarse, wood)
  for stake in plain.stakes(wood, :coarse).filter(stake => stake.row < 4 or stake.row > 61) {
    direct.take_careless_point(edit state, stake)
  }

  if not state.points.is_empty() { check_miscount_rows(state) }
}

test "the list agrees with plain working when she steps aside, tapes, and gets every tree wrong" (
  seed: Seed,
  gauge: Gauge,
  spot: Spot,
) {
  set_time_limit(120s)
  var state = holding(gauge, growth.grow(seed))
  if not state.wood.is_open(spot) { return }
  direct.walk_to(edit state, spot)
  state.start_point()
  for _ in 0..panorama.max_steps_aside { state.step_aside(:right) }

  var met = Set<Size>()
  while state.activity is :sweeping(point)
      and point.current.sighted is some(id)
      and not met.has(id) {
    met.add(id)
    if not plain.belongs(state.wood.trees[id], gauge, plain.over(spot)) { state.toggle_count() }
    if met.size % 4 == 0 { state.tape() }
    state.turn(:right)
  }

  state.finish_circle()
  check_miscount_rows(state)
}

const tape_first = "Tape a trunk before you count it, unless it's plainly wider than the gauge."
const look_behind = "The rule holds for hidden trees. Step aside to look behind wide trunks."
const see_both_edges = "Step aside until you can see both edges of a trunk."

// The lesson that goes with a row of the list. Stepping aside can only find her more trees, so it's
// no lesson for one that she shouldn't have counted.
fn lesson_for(row: Str) -> Text {
  if row.contains("taped") {
    return "A tree counts when its distance is no more than its limit."
  }

  if row.contains("a close call") {
    return "When a trunk looks about as wide as the gauge, tape it."
  }

  if row.contains("plain to see") {
    return "Turn the whole circle, and count just the trunks wider than the gauge."
  }

  expect row.contains("hidden")
  if row.contains("wrongly counted") { return tape_first }
  if row.contains("partly") { see_both_edges } else { look_behind }
}

fn check_miscount_rows(state: App) {
  gauge = state.gauge
  var circles = List<(Int, Station, Set<Size>)>()
  for place, point in state.points {
    for circle_place, station in plain.stations_of(gauge, state.grid, point.spot) {
      circles.push((place, station, point.circles[circle_place].counted))
    }
  }

  var shown = press(state, "r{right}"), miscounted = 0
  for (place, station, counted) in circles {
    for id, tree in state.wood.trees {
      belongs = plain.belongs(tree, gauge, station)
      if belongs == counted.has(id) { continue }
      miscounted += 1

      circle = "{place + 1} {plain.mirage_name(station)}"
      start = "{circle.trim()} {id + 1} {plain.inches(tree).to_fixed(1)} in "
      rows = shown.rows()
      row = rows.first_where(row => row.starts_with(start)) else panic("the tree is listed")
      [distance, limit] = row[start.size..].words().filter_map(word => word.to_float()) else {
        panic("a row has a distance and a limit")
      }

      true_distance = plain.feet_away(tree, station)
      true_limit = plain.limit_feet(gauge, plain.inches(tree))
      expect row.contains(if belongs { " ft missed " } else { " ft wrongly counted " })
      expect rows.has(lesson_for(row))
      expect (distance <= limit) == belongs
      expect distance.is_near(true_distance, 0.1) and limit.is_near(true_limit, 0.1)
      expect F64(drawn_width(shown.screen)) <= 12.0 * true_limit / true_distance + 0.501
      shown = press(shown.state, down)
    }
  }

  expect shown.screen.contains("Miscounted trees ({miscounted})")
}

test "a tree that's hidden wherever she stands is listed like any other" {
  var state = holding(:narrow, growth.grow(8027))
  direct.walk_to(edit state, Spot { column: 103, row: 28 })
  row = state.wood.sample(:narrow, state.spot.station()).find(395) else panic("tree 396 belongs")
  shown = press(state, "\r\ryr{right}" + down.repeat(row))
  expect shown.rows().any(line => line.starts_with("1 396 ") and line.ends_with("missed hidden"))
  expect shown.screen.contains("The rule holds for hidden trees")
}

test "a tree that no step shows whole is pictured from the step that shows the most" {
  // Tree 41 is 16 half cells wide. It's hidden from the point, and the best step shows 15.
  var state = holding(:medium, growth.grow(3))
  direct.walk_to(edit state, Spot { column: 108, row: 2 })
  shown = press(state, "\r\ryr{right}")
  expect shown.rows().has("1 41 25.2 in 36.7 ft 49.0 ft missed hidden")
  expect drawn_width(shown.screen) == 15
}

// At the stake at 1,1 she leaves out tree 677 at the west mirage, and counts it at the north one.
fn swapped_mirages() -> App {
  var state = at_corner_stake()
  direct.count_circle(edit state, [58, 387, 677])
  direct.count_circle(edit state, [387])
  direct.count_circle(edit state, [387, 677])
  direct.count_circle(edit state, [])
  state
}

test "miscounts at two mirages are both listed, though they cancel out" {
  state = swapped_mirages()
  expect readback.number_after("Miscounts", press(state, "r").screen) == 0.0
  expect press(state, "r{right}{right}").rows().any(row => row.starts_with("1 Old pine 6 6 "))
  expect press(state, "r{right}").rows().filter(row => row.contains(" ft ")) == [
    "1 west 677 24.1 in 37.4 ft 46.8 ft missed plain to see",
    "1 north 677 24.1 in 51.6 ft 46.8 ft wrongly counted a close call",
  ]
}

test "a miscount at a mirage is pictured from there, with that circle's ticks" {
  for row, width in [15, 11] {
    screen = press(swapped_mirages(), "r{right}" + down.repeat(row)).screen
    expect drawn_width(screen) == width and screen.contains("█✓█") == (row == 1)
  }
}

test "a hidden tree that she wrongly counted doesn't get a missed tree's lesson" {
  var state = holding(:medium, growth.grow(7))
  direct.walk_to(edit state, Spot { column: 9, row: 8 })
  state = press(typing.turn_to(press(state, "\r").state, 145), " dd").state
  state = press(typing.turn_to(state, 677), " \ryr{right}").state
  :reviewing(found) = state.activity else panic("she's in the review")
  for (tag, words, lesson) in [
    (145, "wrongly counted partly hidden", tape_first),
    (677, "wrongly counted hidden", tape_first),
    (380, "missed hidden", look_behind),
    (526, "missed partly hidden", see_both_edges),
  ] {
    place = found.miscounts.find_where(listed => listed.tree + 1 == tag) else panic("it's listed")
    rows = press(state, down.repeat(place)).rows()
    expect rows.any(row => row.starts_with("1 {tag} ") and row.contains(" ft {words}"))
    expect rows.has(lesson)
  }
}

test "the review lists each point" {
  rows = after_keys("{careless_keys}{careless_keys}r{right}{right}").rows()
  expect rows.has("1 Oak wood 2 3 0.1") and rows.has("2 Oak wood 2 3 0.1 point 1")
}

test "an empty point at the edge is tallied as nothing, and named in the review" {
  at_edge = "K".repeat(7) + "\r"
  expect after_keys(at_edge).screen.contains("No trunk in sight")
  expect after_keys("{at_edge} t\rr{right}{right}").rows().has("1 Oak wood 0 0 0.0 the edge")
}

fn check_point_rows(state: App) {
  (wood, gauge, grid) = (state.wood, state.gauge, state.grid)
  rows = press(state, "r{right}{right}").rows()
  for place, point in state.points {
    var near = List<Text>()
    if plain.is_near_edge(gauge, point.spot) { near.push("the edge") }
    crowded =
      state.points[..place].find_where(other => plain.are_crowded(gauge, other.spot, point.spot))
    if crowded is some(earlier) { near.push("point {earlier + 1}") }

    stand = plain.cover(wood, point.spot).title
    belonging = plain.belonging(wood, gauge, grid, point.spot)
    usual = plain.mean(plain.counts_on_like_ground(wood, gauge, grid, point.spot)).to_fixed(1)
    counts = "{point.circles.sum(circle => circle.counted.size)} {belonging} {usual}"
    expect rows.has("{place + 1} {stand} {counts} {near.join(" and ")}".trim())
  }

  for cover in Cover.all {
    percent = (F64(100 * wood.covers.count(other => other == cover)) / F64(110 * 66)).to_fixed(0)
    taken = state.points.count(point => plain.cover(wood, point.spot) == cover)
    expect rows.any(row => row.ends_with("{cover.title} {percent}% {taken}"))
  }
}

test "each point's row agrees with plain working, with any gauge" (
  seed: Seed,
  gauge: Gauge,
  route: Route,
) {
  set_time_limit(120s)
  wood = thinned(growth.grow(seed))
  check_point_rows(careless_cruise(gauge, wood, route))
}

test "each stake's row agrees with plain working, and takes in its mirages" (
  seed: Seed,
  gauge: Gauge,
  anchor: Spot,
) {
  set_time_limit(120s)
  var state = staking(gauge, :coarse, Wood { ..thinned(growth.grow(seed)), anchor })
  for stake in plain.stakes(state.wood, :coarse) { direct.take_careless_point(edit state, stake) }
  check_point_rows(state)
}

test "Usual includes mirages" {
  rows = press(cruises.cruise_of_wood_7(2), "r{right}{right}").rows()
  expect rows.any(row => row.starts_with("1 ") and row.ends_with(" 6 6 8.9 the edge"))
  expect rows.any(row => row.starts_with("2 ") and row.ends_with(" 10 10 6.5 the edge"))
}

test "a point's row says that it's near the edge or another point by her gauge's reach" {
  // The first two are near both only with factor 10, and the last two with 10 or 20.
  route = [(7, 30), (7, 37), (5, 50), (5, 55)].map(((column, row)) => Spot { column, row })
  wood = thinned(growth.grow(1))
  expect route.all(spot => wood.is_open(spot))
  check_point_rows(careless_cruise(each(Gauge.all), wood, route))
}

test "each point is reported where she took it, whether or not she reviewed in between" {
  between = each("", "r{escape}")
  keys = pine_and_oak.map(walk => keys_for_empty_point(walk)).join(between) + "r{right}{right}"
  rows = press(App.new(4, growth.grow(4)), keys).rows()

  // A row has the point's number, its stand, Counted and then Belong.
  for start in ["1 Old pine 0 8 ", "2 Oak wood 0 6 ", "3 Oak wood 0 7 ", "4 Old pine 0 6 "] {
    expect rows.any(row => row.starts_with(start))
  }
}

test "the map marks the selected point, and numbers the others" {
  first = press(holding(:medium, wood_of([])), "HHHH\r\rLLLLLLLL\r\rKr{right}{right}")
  expect first.screen.contains(`"@"""""""""""2"`)
  expect press(first.state, down).screen.contains(`"1"""""""""""@"`)
}

const staked_note = "Belong is a faultless count at your stake and its mirages."
const usual_note = "Usual is the mean count on all ground of that kind."
const gap_note = "The gap between them is luck."

// The words that are wrapped beside the Points page's map, between the legend and the list.
fn points_note(screen: Str) -> Text {
  rows = screen.lines()
  first = rows.find_where(row => row.contains("Belong is")) else panic("the page has a note")
  heading = rows.find_where(row => row.contains("Counted")) else panic("the page has a list")
  words_from_column(rows[first..heading], map_columns).join(" ")
}

test "a free cruise's lists have their headings, with none for mirages" {
  start = cruises.at_free_point(7, :medium, Spot { column: 9, row: 8 })
  trees = press(typing.turn_to(start, 145), "t \ryr{right}")
  expect trees.screen.contains("Miscounted trees (11)")
  expect trees.rows().has("Point Tree Diameter Distance Limit Fault It was")

  // The list is too long to fit, so the row ends in a scroll bar.
  expect trees.rows().filter(row => row.contains(" ft "))[2]
    == "1 145 16.9 in 39.3 ft 32.8 ft wrongly counted taped ┃"

  points = press(trees.state, right)
  expect points.rows().has("Point Stand Counted Belong Usual Near")
  expect points.rows().has("1 Old pine 1 10 7.9")
  expect points_note(points.screen)
    == "Belong is a faultless count at your point. {usual_note} {gap_note}"
}

test "a staked cruise's list names each miscount's mirage, between its point and its tree" {
  trees = press(at_corner_stake(), "\ry".repeat(4) + "r{right}")
  expect trees.screen.contains("Miscounted trees (6)")
  expect trees.rows().has("Point Mirage Tree Diameter Distance Limit Fault It was")
  listed = trees.rows().filter(row => row.contains(" ft "))
  expect listed.size == 6
  for place, start in ["1 58 ", "1 387 ", "1 677 ", "1 west 387 ", "1 west 677 ", "1 north 387 "] {
    expect listed[place].starts_with(start)
  }
}

test "the gap between Belong and Usual is called luck only while stakes remain" {
  for (state, note) in [
    (press(at_corner_stake(), "\ry".repeat(4)).state, "{staked_note} {usual_note} {gap_note}"),
    (cruises.wide_cruise_of_ten_stakes(), "{staked_note} {usual_note}"),
  ] {
    expect points_note(press(state, "r{right}{right}").screen) == note
  }
}
