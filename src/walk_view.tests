import sim
import ./cruises { holding, staking, wood_7 }
import ./direct
import ./fixtures { middle, oak, point_at, small_wood, wood_of }
import ./gauge { Gauge }
import ./ground { Spot }
import ./growth
import ./plain
import ./readback { expect_shown }
import ./stakes { Grid }
import ./typing { after_keys, escape, left, press, right, shift_left, up }
import ./wood { Wood }

test "arrows and letters walk a pace, and with Shift five" {
  expect after_keys("{up}{right}{right}").state.spot == Spot { column: 57, row: 32 }
  expect after_keys("{shift_left}J").state.spot == Spot { column: 50, row: 38 }
  expect after_keys("hjkl{left}{right}").state.spot == middle
}

test "a walk stops at the edge, and she's warned there" {
  outcome = after_keys("K".repeat(9))
  expect outcome.state.spot == Spot { column: 55, row: 0 }
  expect outcome.screen.contains("near the edge")
    and not after_keys("").screen.contains("near the edge")
}

// With no trees every spot is open. She types `between` after each point.
fn check_spots(route: [Spot], between: Str) {
  var state = App.new(1, wood_of([])), here = middle
  for place, spot in route {
    keys = typing.keys_for_empty_point((spot.column - here.column, spot.row - here.row))
    state = press(state, keys + between).state
    here = spot
    expect state.spot == spot and state.points.map(point => point.spot) == route[..=place]
  }
}

type Tour = List<Spot> where it.size <= 8

test "every point is taken at the spot that she has walked to" (route: Tour) {
  set_time_limit(120s)
  check_spots(route, sim.one_of(["", "\rad{escape}", "r{escape}"]))
}

test "a point is still taken where she stands after hundreds of others" {
  set_time_limit(120s)
  check_spots(ground.all_spots()[..300], "")
}

test "there's no point to be taken inside a trunk" {
  outcome = after_keys("K\r")
  expect outcome.state.activity is :walking and outcome.screen.contains("A trunk is in the way")
}

test "the legend gives each stand's share of the wood" {
  expect after_keys("").screen.contains("Oak wood    100%")
}

test "g changes the gauge" {
  expect after_keys("").screen.contains("factor 20")
    and after_keys("g").screen.contains("factor 40")
  expect after_keys("gg").screen.contains("factor 10")
}

test "the gauge can't change once a point is finished" {
  outcome = after_keys("\rlll\rg")
  expect outcome.state.gauge is :medium and outcome.screen.contains("the same gauge")
}

test "a point's tally becomes the estimate" {
  expect after_keys("\r ll ").screen.contains("= 40 sq ft/acre")
  outcome = after_keys("\r ll ll\r")
  expect outcome.state.points == [point_at(middle, [0, 3])]
  expect outcome.screen.contains("40.0 sq ft/acre") and outcome.screen.contains("100%       1")
}

test "the running estimate is her gauge's factor times her mean tally" {
  for (gauge, estimate) in [(Gauge.narrow, "15.0"), (:medium, "30.0"), (:wide, "60.0")] {
    screen = press(holding(gauge, small_wood), "\r ddl \ryk\r \ry").screen
    expect screen.contains(" {estimate} sq ft/acre") and screen.contains("Tallies: 2 1")
  }
}

// An 18-inch tree's limit is 49.5, 35 or 24.7 feet, and a pace is 6. The first spot is 3 feet in.
test "the warning about the edge reaches as far in as her gauge does, on every side" {
  for (gauge, warned) in [(Gauge.narrow, 8), (:medium, 6), (:wide, 4)] {
    var state = holding(gauge, wood_of([]))
    for paces in [warned - 1, warned] {
      for (column, row) in [(paces, 33), (109 - paces, 33), (55, paces), (55, 65 - paces)] {
        direct.walk_to(edit state, Spot { column, row })
        expect press(state, "").screen.contains("near the edge") == (paces < warned)
      }
    }
  }
}

test "the map shades the ground that's near the edge, two columns to a pace" {
  for (gauge, shaded) in [(Gauge.narrow, 16), (:medium, 12), (:wide, 8)] {
    var state = holding(gauge, wood_of([])), session = ui.Session.new((80, 24))
    direct.walk_to(edit state, Spot { column: 10, row: 33 })
    frame = session.render((edit provider) => with ui.View = edit provider { show(edit state) })
    expect frame.runs()[0][..2].map(run => run.text) == ["░░░░░", " ".repeat(shaded)]
  }
}

test "the warning about an earlier point reaches as far as her gauge does" {
  for (gauge, paces) in [(Gauge.narrow, 8), (:medium, 5), (:wide, 4)] {
    near = press(holding(gauge, wood_of([])), "\r\r" + "l".repeat(paces))
    expect near.screen.contains("close to point 1")
    expect not press(near.state, "l").screen.contains("close to point")
  }
}

test "a wide terminal still has room for the legend and her estimate" {
  screen = press(holding(:medium, small_wood), "\r \ry", (each(132, 200), 24)).screen
  expect screen.contains("Cutover") and screen.contains("20.0 sq ft/acre")
  expect screen.contains("Tallies: 1")
}

test "s steps through 6, 10, 15 and no stakes" {
  for presses, count in [0, 6, 10, 15, 0] {
    screen = press(holding(:medium, wood_7()), "s".repeat(presses)).screen
    expect screen.contains("0 of {count} stakes taken") == (count > 0)
    expect screen.contains("s lays a grid") == (count == 0)
  }
}

test "an anchor alone lays no stakes, and she's told what s does either way" {
  free = press(holding(:medium, wood_7()), "")
  expect free.state.grid is none and not free.screen.contains("+")
  expect free.screen.contains("s lays a grid of stakes")

  staked = press(free.state, "s").screen
  side_panel = readback.words_from_column(staked.lines(), 80 - min_side_columns).join(" ")
  expect_shown(side_panel, ["Take a point at every stake, marked +.", "s changes the grid"])
}

test "a refusal outlasts a change of gauge, but not a change of grid" {
  refusal = "There's nothing to review yet. Press Enter to take a point."
  refused = press(holding(:medium, wood_7()), "r")
  expect refused.rows().has(refusal)

  regauged = press(refused.state, "g")
  expect regauged.screen.contains("factor 40") and regauged.rows().has(refusal)
  staked = press(regauged.state, "s")
  expect staked.rows().has("Oak wood. Paces to the nearest stake: 1 east and 10 north.")
  expect not staked.screen.contains(refusal)
}

test "a free cruise's first point settles that it has no stakes" {
  refused = press(holding(:medium, wood_of([])), "\r\rs")
  expect refused.state.grid is none and refused.screen.contains("The stakes can't change")
}

test "she's told the paces to the nearest stake, and can't take a point short of it" {
  start = press(holding(:medium, wood_7()), "s")
  expect start.screen.contains("nearest stake: 1 east and 10 north.")
  refused = press(start.state, "\r")
  expect refused.state.activity is :walking
  expect refused.screen.contains("no stake here. Paces to the nearest stake: 1 east and 10 north.")
  expect press(start.state, "KK").screen.contains("nearest stake: 1 east.")
  expect press(start.state, "KKl").screen.contains("You're at a stake")
  expect press(start.state, "KKl\r").state.activity is :sweeping(..)
}

test "of two stakes that are as near, she's sent to the northern, or else the western" {
  state = holding(:medium, wood_7(Spot { column: 0, row: 33 }))
  expect press(state, "ss").screen.contains("nearest stake: 11 west.")

  // From here, the stakes at 66,11 and 44,33 tie once the one at 44,11 is taken.
  expect press(state, "sssHHhKKKKkk\r\ryLLlJJj").screen.contains("stake: 11 east and 11 north.")
}

test "the paces that she's told lead to the nearest stake" (anchor: Spot, grid: Grid, spot: Spot) {
  var state = staking(:medium, grid, Wood { ..wood_of([]), anchor })
  direct.walk_to(edit state, spot)
  told = press(state, "").screen.cut_text("nearest stake: ").1 else ""
  var keys = ""
  for leg in told.cut('.').0.split_text(" and ") {
    (paces, some(heading)) = leg.cut(' ') else continue
    key = match heading {
      "north" => "k"
      "south" => "j"
      "west" => "h"
      else => "l"
    }

    keys.add(key.repeat(paces.to_int() else panic("a leg has a length")))
  }

  expect press(state, keys).state.spot == plain.nearest(plain.stakes(state.wood, grid), spot)
}

test "a stake is taken once, and then the grid and the gauge are settled" {
  taken = press(staking(:medium, :coarse, wood_7()), "KKl\r\ry")
  expect taken.screen.contains("1 of 6 stakes taken") and taken.screen.contains("stake: 22 north.")
  for (key, reason) in [("\r", "taken this stake"), ("s", "can't change"), ("g", "same gauge")] {
    refused = press(taken.state, key)
    expect refused.screen.contains(reason) and refused.state.activity is :walking
    expect refused.state.grid == :coarse and refused.state.gauge is :medium
  }
}

test "a dropped point leaves the stake untaken, and the grid free to change" {
  dropped = press(staking(:medium, :coarse, wood_7()), "KKl\r {escape}y")
  expect dropped.screen.contains("You're at a stake")
    and press(dropped.state, "s").state.grid == :middling
}

test "a new wood keeps the grid, and has its own anchor" {
  fresh = press(staking(:medium, :coarse, wood_7()), "KKl\r\ryrny")
  expect fresh.screen.contains("0 of 6 stakes taken") and fresh.state.untaken_stakes().size == 6
  expect fresh.state.wood == growth.grow(fresh.state.seed)
}

test "a staked cruise isn't warned off the edge, in words or by shading" {
  var state = staking(each(Gauge.all), :coarse, wood_of([])), session = ui.Session.new((80, 24))
  direct.walk_to(edit state, Spot { column: 10, row: 33 })
  frame = session.render((edit provider) => with ui.View = edit provider { show(edit state) })
  expect frame.runs()[0][..2].map(run => run.text) == ["░░░░░", " ".repeat(47)]
  expect not press(state, "HH").screen.contains("edge")
}

// The list's words, and its room, which runs to the right edge and down to the two rows at the
// foot.
data TallyList { words: List<Text>, columns: Int, rows: Int }

fn tally_list(screen: Str, size: (Int, Int) = (80, 24)) -> TallyList {
  rows = screen.lines()[..size.1 - 2]
  first = rows.find_where(row => row.contains("Tallies:")) else panic("the list is on the screen")
  margin = rows[first].cut_text("Tallies:").0.char_count()
  words = readback.words_from_column(rows[first..], margin)
  TallyList { words, columns: size.0 - margin, rows: rows.size - first }
}

test "when her tallies don't all fit, the newest are shown" {
  var state = holding(:narrow, growth.grow(7))
  for _ in 0..33 { direct.take_point(edit state, 10) }
  expect tally_list(press(state, "").screen).words.join(" ") == "Tallies:" + " 10".repeat(33)

  for trees in [10, 10, 10, 10, 10, 10, 3] { direct.take_point(edit state, trees) }
  screen = press(state, "").screen
  expect tally_list(screen).words.join(" ") == "Tallies: …" + " 10".repeat(31) + " 3"
  expect screen.contains("98.3 sq ft/acre")
}

fn TallyList.has_room_for(self, words: [Text]) -> Bool {
  var row = 1, used = -1
  for word in words {
    used += 1 + word.char_count()
    if used > @columns { (row, used) = (row + 1, word.char_count()) }
  }

  row <= @rows
}

type Tally = Int where 0 <= it <= 12
type Pattern = List<Tally> where 1 <= it.size <= 7
type Columns = Int where 80 <= it <= 140
type Rows = Int where 22 <= it <= 30

test "the list has all of her tallies, or else as many of the newest as fit, at any size" (
  pattern: Pattern,
  columns: Columns,
  rows: Rows,
) {
  set_time_limit(120s)
  var state = holding(:medium, wood_of(List.filled_by(12, i => oak(50 * i - 275, 200, 200))))
  var tallies = List<Text>(), times_cut = 0
  while times_cut < 10 {
    trees = pattern[tallies.size % pattern.size]
    direct.take_point(edit state, trees)
    tallies.push("{trees}")

    list = tally_list(press(state, "", (columns, rows)).screen, (columns, rows))
    whole: List<Text> = ["Tallies:"] + tallies
    if list.has_room_for(whole) {
      expect list.words == whole
    } else {
      times_cut += 1
      opening: List<Text> = ["Tallies:", "…"]
      shown = list.words.size - opening.size
      expect list.words == opening + tallies.last_items(shown)
      expect not list.has_room_for(opening + tallies.last_items(shown + 1))
    }
  }
}
