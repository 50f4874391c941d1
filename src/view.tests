// Every screen has to fit the terminal that it's given.
import ./cruises
import ./direct
import ./fixtures { middle, small_wood }
import ./ground { Spot }
import ./typing { careless_keys, end, press, render, right }

test "every screen can be drawn at any size" {
  keys = each(
    "",
    "?",
    "?{right}",
    "s",
    "\rt",
    "\rtb",
    "{careless_keys}r",
    "{careless_keys}rn",
    "{careless_keys}r{right}",
    "{careless_keys}r{right}{right}",
  )
  for size in [(0, 0), (1, 1), (20, 5), (30, 40), (300, 4), (250, 70)] {
    var state = App.new(1, small_wood), session = ui.Session.new(size)
    session.send_keys(keys)
    expect render(edit session, edit state).lines().size <= size.1
  }
}

type Columns = Int where 80 <= it <= 320
type Rows = Int where 24 <= it <= 80

// An element that's short of room ends in an ellipsis.
test "no screen is cut short on a terminal of 80 by 24 or more" (columns: Columns, rows: Rows) {
  set_time_limit(120s)
  cruise = cruises.careless_cruise(:medium, small_wood, List.filled(12, middle))
  expect not press(App.new(1, small_wood), "", (columns, rows)).screen.contains("…")
  for keys in ["", "?", "\rt", "r", "rn", "r{right}", "r{right}{right}"] {
    expect not press(cruise, keys, (columns, rows)).screen.contains("…")
  }
}

test "no screen of a staked cruise is cut short at 80 by 24" {
  set_time_limit(120s)
  check_staked_screens((80, 24))
}

test "no screen of a staked cruise is cut short on a larger terminal" (
  columns: Columns,
  rows: Rows,
) {
  set_time_limit(120s)
  check_staked_screens((columns, rows))
}

// The tallies here are long, and the last stake has three mirages.
fn check_staked_screens(size: (Int, Int)) {
  var state = cruises.staking(:narrow, :fine, cruises.wood_7(Spot { column: 109, row: 65 }))
  check_uncut(state, ["", "\r", "?", "?{right}"], size)
  stakes = state.untaken_stakes()
  for stake in stakes[..14] { direct.take_careless_point(edit state, stake) }
  direct.walk_to(edit state, stakes[0])
  check_uncut(state, ["", "\r", "s", "r", "r{right}", "r{right}{right}"], size)
  direct.walk_to(edit state, stakes[14])
  check_uncut(state, ["", "b", "\r t", "\r tb", "\r \ry\ry\ry t", "\r \ry tb"], size)
  direct.take_careless_point(edit state, stakes[14])
  check_uncut(state, ["", "\r", "r", "r{right}{end}", "r{right}{right}"], size)
}

fn check_uncut(state: App, routes: [Text], size: (Int, Int)) {
  for keys in routes { expect not press(state, keys, size).screen.contains("…") }
}
