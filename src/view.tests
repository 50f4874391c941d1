// These tests type at the whole interface, which a Session runs with no terminal.
import sim
import extra/tui
import ./cruises
import ./direct
import ./fixtures { middle, point_at, small_wood, wood_of }
import ./ground { Spot }
import ./growth
import ./readback { Outcome }
import ./typing { Press, down, end, escape, left, render, right, shift_left, up }

fn after(keys: Str) -> Outcome { typing.press(App.new(1, small_wood), keys) }

test "arrows and letters walk a pace, and with Shift five" {
  expect after("{up}{right}{right}").state.spot == Spot { column: 57, row: 32 }
  expect after("{shift_left}J").state.spot == Spot { column: 50, row: 38 }
  expect after("hjkl{left}{right}").state.spot == middle
}

test "a walk stops at the edge, and she's warned there" {
  outcome = after("K".repeat(9))
  expect outcome.state.spot == Spot { column: 55, row: 0 }
  expect outcome.screen.contains("near the edge") and not after("").screen.contains("near the edge")
}

test "the legend gives each stand's share of the wood" {
  expect after("").screen.contains("Oak wood    100%")
}

test "g changes the gauge" {
  expect after("").screen.contains("factor 20") and after("g").screen.contains("factor 40")
  expect after("gg").screen.contains("factor 10")
}

test "a point's tally becomes the estimate" {
  expect after("\r ll ").screen.contains("= 40 sq ft/acre")
  outcome = after("\r ll ll\r")
  expect outcome.state.points == [point_at(middle, [0, 3])]
  expect outcome.screen.contains("40.0 sq ft/acre") and outcome.screen.contains("100%       1")
}

test "she steps aside to reach a hidden tree" {
  expect after("\r{right}").screen.contains("Tree 3, oak. Is it wider")
  expect after("\rd{right}").screen.contains("Tree 2, oak. It's partly hidden")
  expect after("\raa{left}").screen.contains("Tree 2, oak. Is it wider")
  expect after("\raa").screen.contains("Stepped 4 ft left")
}

test "a dropped point isn't in her notes" {
  outcome = after("\r {escape}yk")
  expect outcome.state.points.is_empty() and outcome.state.activity is :walking
}

test "a finished point stays as it is, whatever she does next in that wood" {
  finished = after("\r lt ll\r").state
  keys = each(
    "KLjh",
    "b ",
    "\rb ",
    "g",
    "?\r",
    "n",
    "qn",
    "\rl t{escape}y",
    "\r \rn",
    "r{right}{down}{escape}",
  )
  expect finished.points == [point_at(middle, [0, 2], taped: [2])]
  expect typing.press(finished, keys).state.points == finished.points
}

// With no trees every spot is open. She types `between` after each point.
fn check_spots(route: [Spot], between: Str) {
  var state = App.new(1, wood_of([])), here = middle
  for place, spot in route {
    keys = typing.keys_for_empty_point((spot.column - here.column, spot.row - here.row))
    state = typing.press(state, keys + between).state
    here = spot
    expect state.spot == spot and state.points.map(point => point.spot) == route[..=place]
  }
}

type Tour = List<Spot> where it.size <= 8

test "every point is taken at the spot that she has walked to" (route: Tour) {
  set_time_limit(120s)
  check_spots(route, sim.one_of(["", "\rad{escape}", "r{escape}"]))
}

test "a point is still taken where she stands after hundreds of others" {
  set_time_limit(120s)
  check_spots(ground.all_spots()[..300], "")
}

test "the gauge can't change once a point is finished" {
  outcome = after("\rlll\rg")
  expect outcome.state.gauge is :medium and outcome.screen.contains("the same gauge")
}

test "there's no point to be taken inside a trunk" {
  outcome = after("K\r")
  expect outcome.state.activity is :walking and outcome.screen.contains("A trunk is in the way")
}

test "the tape tells two doubtful trees apart, and counts neither" {
  out = after("\rlt").screen
  expect out.contains("Diameter  10.0 in") and out.contains("Limit     19.4 ft")
  expect out.contains("Distance  19.5 ft") and out.contains("0 trees")
  expect after("\rllt").screen.contains("Distance  19.4 ft")
}

test "a reading is shown only for a tree that was taped, and is kept" {
  expect not after("\rltl").screen.contains("Distance")
  expect after("\rltlh").screen.contains("Distance  19.5 ft")
}

test "the tape runs from the point, even when she has stepped aside" {
  expect after("\rdddt").screen.contains("Distance  15.0 ft")
}

// Counts tags 1 and 3, so it misses 2 and 4.
const careless_point = "\r l ll\r"

test "the review shows the estimate, the truth and each cause" {
  screen = after("{careless_point}r").screen
  expect screen.contains("Your estimate       40.0 sq ft/acre, or 240 sq ft in all, from 1 point")
  expect screen.contains("True total           1.2 sq ft/acre, or 7 sq ft in all, from all 5 trees")
  expect screen.contains("Error              +38.8")
  expect screen.contains("Miscounts          -20.0")
  expect screen.contains("Choice of points    +0.4")
  expect screen.contains("Sampling luck      +58.4")
  expect screen.contains("2 missed and 1 wrongly counted")
  expect screen.contains("It takes more points") and screen.contains("drawn to big trunks")
}

test "there's no review without a point" { expect after("r").screen.contains("nothing to review") }

test "after a review she can take more points, or start again in a new wood" {
  more = after("{careless_point}r{escape}L")
  expect more.state.points.size == 1 and more.screen.contains("close to point 1")
  fresh = after("g\rlll\rrny").state
  expect fresh.points.is_empty() and fresh.activity is :walking and fresh.gauge is :wide
  expect fresh.wood == growth.grow(fresh.seed)
}

test "a new wood is never the one that she has just reviewed" {
  Random.below.answer_next(0)  // This draws wood 1, which she's in.
  expect after("{careless_point}rny").state.seed == 2
}

fn rows_after(keys: Str) -> List<Text> { after(keys).rows() }

test "the review lists each miscounted tree, with its measurements" {
  rows = rows_after("{careless_point}r{right}")
  expect rows.filter(row => row.contains(" ft ")) == [
    "1 2 20.0 in 30.0 ft 38.8 ft missed hidden",
    "1 3 10.0 in 19.5 ft 19.4 ft wrongly counted a close call",
    "1 4 10.0 in 19.4 ft 19.4 ft missed a close call",
  ]
  expect rows.any(row => row.contains("look behind wide trunks"))
  expect after("{careless_point}r{right}{down}").screen.contains("as the gauge, tape it")
}

test "a list that's longer than the screen scrolls to its end" {
  keys = careless_point.repeat(12) + "r{right}"
  expect after(keys).screen.contains("Miscounted trees (36)")
  expect rows_after(keys + end).any(row => row.starts_with("12 4 10.0 in"))
}

test "a faultless cruise has no trees to list" {
  expect after("\r ddl ll l\rr{right}").screen.contains("You missed no tree")
}

test "the review lists each point" {
  rows = rows_after("{careless_point}{careless_point}r{right}{right}")
  expect rows.has("1 Oak wood 2 3 0.1") and rows.has("2 Oak wood 2 3 0.1 point 1")
}

test "an empty point at the edge is tallied as nothing, and named in the review" {
  at_edge = "K".repeat(7) + "\r"
  expect after(at_edge).screen.contains("No trunk in sight")
  expect rows_after("{at_edge} t\rr{right}{right}").has("1 Oak wood 0 0 0.0 the edge")
}

test "a new review starts at its first page" {
  screen = after("{careless_point}r{right}{end}{escape}r").screen
  expect screen.contains("True total")
}

test "she's asked before finishing a point that she hasn't turned all the way round" {
  expect after("\r\r\r").screen.contains("haven't turned the whole circle")
  expect after("\r\r\rn").state.activity is :sweeping(_, _)
  expect after("\r\ry").state.points.size == 1
}

test "she's asked before losing a tally" {
  expect after("q").has_quit and after("{careless_point}rqy").has_quit
  expect not after("{careless_point}q").has_quit and after("{careless_point}qy").has_quit
  expect not after("\rq").has_quit
  expect after("\r{escape}").state.activity is :walking
  expect after("\r {escape}{escape}").screen.contains("1 tree ×")
}

// She's on the Points page of a review in wood 4, at the third of her four points.
fn at_third_point() -> Outcome {
  typing.press(typing.review_after(4, typing.pine_and_oak).state, "{right}{right}{down}{down}")
}

test "n in the review asks first, and no other key gets past the question" {
  before = at_third_point()
  asked = typing.press(before.state, "n")
  expect asked.screen.contains("This cruise isn't saved.")
  expect asked.screen.contains("y start a new wood  n go back")
  expect typing.press(before.state, "n{right}{down}\r").screen == asked.screen

  back = typing.press(before.state, "n{right}{down}\r" + each("n", escape))
  expect back.screen == before.screen and back.state == before.state
  expect back.state.seed == 4 and back.state.points.size == 4
  expect back.state.bookmark.page is :points and back.state.bookmark.point == 2
}

test "both questions are asked on every page, and going back leaves the page as it was" {
  // The summary has to scroll on a terminal this short.
  size = (80, 14)
  place = "{careless_point}{careless_point}r" + right.repeat(each(0..3)) + down
  before = typing.press(App.new(1, small_wood), place, size)
  asked = place + each("n", "q") + "{left}{up}{end}\t\r ?r"
  expect typing.press(App.new(1, small_wood), asked, size).screen.contains("isn't saved")
  expect typing.press(App.new(1, small_wood), asked + each("n", escape), size) == before
}

test "n and then y starts another wood, with the same gauge" {
  fresh = typing.press(at_third_point().state, "ny")
  expect fresh.state.seed != 4 and fresh.state.points.is_empty()
  expect fresh.screen.contains("factor 20") and fresh.screen.contains("Enter take a point")
}

test "q in the review asks first, even from the instructions" {
  before = at_third_point()
  keys = each("q", "?q")
  asked = typing.press(before.state, keys)
  expect not asked.has_quit
  expect asked.screen.contains("This cruise isn't saved.")
  expect asked.screen.contains("y quit  n go back")
  expect typing.press(before.state, "{keys}y").has_quit

  back = typing.press(before.state, keys + each("n", escape))
  expect not back.has_quit and back.screen == before.screen and back.state == before.state
}

test "q quits at once in a fresh wood" {
  expect after(each("q", "?q")).has_quit
  expect typing.press(at_third_point().state, "nyq").has_quit
}

test "the help fits the screen, and has the limits for her gauge" {
  screen = after("gg?").screen
  expect screen.contains("12 in, 33.0 ft") and screen.contains("Enter closes this")
  expect screen.contains("as 10 sq ft per acre")
  expect after("?k\r").screen == after("").screen
}

test "the help's second page explains stakes, and fits the screen" {
  screen = after("?{right}").screen
  for words in ["Press s", "mirror image", "b goes back", "95% limits", "Enter closes this"] {
    expect screen.contains(words)
  }

  expect after("?{right}{left}").screen == after("?").screen
  expect after("?{right}" + each("\r", "?", escape)).screen == after("").screen
}

test "the help warns that the limits can run narrow" {
  screen = after("?{right}").screen
  for words in ["usually run wide", "with 6 stakes they run narrow", "one wood in ten"] {
    expect screen.contains(words)
  }
}

test "a staked cruise's help teaches b on its first page too" {
  expect after("s?").screen.contains("b takes you back")
}

test "the help warns only a free cruise off the edge" {
  expect after("?").screen.contains("keep off the edge")
  expect not after(each("s?", "s?{right}")).screen.contains("keep off")
}

type Cells = Int where 0 <= it <= 130
type Step = press(Press) | press_twice(Press, Press) | resize(Cells, Cells)

test "any keys at any size leave a review that's true to her notes" (
  seed: growth.Seed,
  steps: List<Step>,
) {
  set_time_limit(120s)
  check_steps(App.new(seed, growth.grow(seed)), "\r l\ry", steps)
}

test "so do any keys from a mirage on" (steps: List<Step>) {
  set_time_limit(120s)
  check_steps(cruises.at_corner_stake(), " l\ry \ry", steps)
}

fn check_steps(take state: App, opening: Str, steps: [Step]) {
  var session = ui.Session.new((80, 24))
  session.send_keys(opening)
  for step in steps {
    before = state
    match step {
      :press(key) => session.send_keys(key.keys)
      :press_twice(first, second) => session.send_keys(first.keys + second.keys, uses_alt: false)
      :resize(columns, rows) => session.resize((columns, rows / 2))
    }

    _ = render(edit session, edit state)
    if state.seed == before.seed {
      expect state.points.first_items(before.points.size) == before.points
    }

    if state.activity is :reviewing(found) {
      wrong = state.points.flat_map(point => point.circles).sum(circle => {
        belonging = Set.of(state.wood.sample(state.gauge, circle.station))
        belonging.difference(circle.counted).size + circle.counted.difference(belonging).size
      })

      expect found.miscounts.size == wrong and found.points.size == state.points.size
    }
  }
}

const openings: List<Text> = [
  "",
  "q",
  "\r",
  "r",
  "r?",
  "r?{right}",
  "rn",
  "rq",
  "r{right}",
  "r{right}{right}",
]

type FewPresses = List<Press> where it.size <= 8

test "only y to a question loses a finished point, on any screen" {
  check_every_key([each(openings)])
}

test "only y to a question loses a finished point, whatever came before" (steps: FewPresses) {
  set_time_limit(120s)
  check_every_key([sim.one_of(openings)] + steps.map(step => Text(step.keys)))
}

// She finishes a point. After each of these steps, this tries all that the screen listens for.
fn check_every_key(steps: [Text]) {
  var state = after(careless_point).state, session = ui.Session.new((80, 24))
  for keys in steps {
    session.send_keys(keys)
    is_asked = render(edit session, edit state).contains("This cruise isn't saved.")
    if session.has_quit() or state.points.is_empty() { return }
    for event in session.active_events() {
      expect loses_a_point(state, event) == (is_asked and event is :key(:char('y'), :plain))
    }
  }
}

fn loses_a_point(before: App, take event: tui.Event) -> Bool {
  var state = copy before, session = ui.Session.new((80, 24))
  session.send_event(event)
  _ = render(edit session, edit state)
  session.has_quit() or state.points.first_items(before.points.size) != before.points
}

test "every screen can be drawn at any size" {
  keys = each(
    "",
    "?",
    "?{right}",
    "s",
    "\rt",
    "\rtb",
    "{careless_point}r",
    "{careless_point}rn",
    "{careless_point}r{right}",
    "{careless_point}r{right}{right}",
  )
  for size in [(0, 0), (1, 1), (20, 5), (30, 40), (300, 4), (250, 70)] {
    var state = App.new(1, small_wood), session = ui.Session.new(size)
    session.send_keys(keys)
    expect render(edit session, edit state).lines().size <= size.1
  }
}

type Columns = Int where 80 <= it <= 320
type Rows = Int where 24 <= it <= 80

// An element that's short of room ends in an ellipsis.
test "no screen is cut short on a terminal of 80 by 24 or more" (columns: Columns, rows: Rows) {
  set_time_limit(120s)
  cruise = cruises.careless_cruise(:medium, small_wood, List.filled(12, middle))
  expect not typing.press(App.new(1, small_wood), "", (columns, rows)).screen.contains("…")
  for keys in ["", "?", "\rt", "r", "rn", "r{right}", "r{right}{right}"] {
    expect not typing.press(cruise, keys, (columns, rows)).screen.contains("…")
  }
}

test "nor is any screen of a staked cruise" (columns: Columns, rows: Rows) {
  set_time_limit(120s)
  for size in [(80, 24), (columns, rows)] { check_staked_screens(size) }
}

// The tallies here are long, and the last stake has three mirages.
fn check_staked_screens(size: (Int, Int)) {
  var state = cruises.staking(:narrow, :fine, cruises.wood_7(Spot { column: 109, row: 65 }))
  check_uncut(state, ["", "\r", "?", "?{right}"], size)
  stakes = state.untaken_stakes()
  for stake in stakes[..14] { direct.take_careless_point(edit state, stake) }
  direct.walk_to(edit state, stakes[0])
  check_uncut(state, ["", "\r", "s", "r", "r{right}", "r{right}{right}"], size)
  direct.walk_to(edit state, stakes[14])
  check_uncut(state, ["", "b", "\r t", "\r tb", "\r \ry\ry\ry t", "\r \ry tb"], size)
  direct.take_careless_point(edit state, stakes[14])
  check_uncut(state, ["", "\r", "r", "r{right}{end}", "r{right}{right}"], size)
}

fn check_uncut(state: App, routes: [Text], size: (Int, Int)) {
  for keys in routes {
    expect not typing.press(state, keys, size).screen.contains("…")
  }
}
