import ./fixtures { small_wood, wood_of }
import ./gauge { Gauge }
import ./ground { Spot }
import ./typing { holding, press, walk_to }

test "the running estimate is her gauge's factor times her mean tally" {
  for (gauge, estimate) in [(Gauge.narrow, "15.0"), (:medium, "30.0"), (:wide, "60.0")] {
    screen = press(holding(gauge, small_wood), "\r ddl \ryk\r \ry").screen
    expect screen.contains(" {estimate} sq ft/acre") and screen.contains("Tallies: 2 1")
  }
}

// An 18-inch tree's limit is 49.5, 35 or 24.7 feet, and a pace is 6. The first spot is 3 feet in.
test "the warning about the edge reaches as far in as her gauge does, on every side" {
  for (gauge, warned) in [(Gauge.narrow, 8), (:medium, 6), (:wide, 4)] {
    var state = holding(gauge, wood_of([]))
    for paces in [warned - 1, warned] {
      for (column, row) in [(paces, 33), (109 - paces, 33), (55, paces), (55, 65 - paces)] {
        walk_to(edit state, Spot { column, row })
        expect press(state, "").screen.contains("near the edge") == (paces < warned)
      }
    }
  }
}

test "the map shades the same ground, two columns to a pace" {
  for (gauge, shaded) in [(Gauge.narrow, 16), (:medium, 12), (:wide, 8)] {
    var state = holding(gauge, wood_of([])), session = ui.Session.new((80, 24))
    walk_to(edit state, Spot { column: 10, row: 33 })
    frame = session.render((edit provider) => with ui.View = edit provider { show(edit state) })
    expect frame.runs()[0][..2].map(run => run.text) == ["░░░░░", " ".repeat(shaded)]
  }
}

test "the warning about an earlier point reaches as far as her gauge does" {
  for (gauge, paces) in [(Gauge.narrow, 8), (:medium, 5), (:wide, 4)] {
    near = press(holding(gauge, wood_of([])), "\r\r" + "l".repeat(paces))
    expect near.screen.contains("close to point 1")
    expect not press(near.state, "l").screen.contains("close to point")
  }
}

test "a wide terminal still has room for the legend and her estimate" {
  screen = press(holding(:medium, small_wood), "\r \ry", (each(132, 200), 24)).screen
  expect screen.contains("Cutover") and screen.contains("20.0 sq ft/acre")
  expect screen.contains("Tallies: 1")
}
