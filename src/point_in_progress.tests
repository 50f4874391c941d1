// A point leads her from circle to circle, until she finishes the last or drops them all.
import ./cruises { at_corner_stake, corner_stake }
import ./direct
import ./readback { number_after }
import ./typing { after_keys, escape, press }

test "a stake in a corner leads to three mirages, whose tallies add up to one point" {
  var state = at_corner_stake()
  circles: List<(Text, List<Int>, F64)> = [
    ("stake", [58, 387, 677], 22.0),
    ("west mirage", [387, 677], 34.5),
    ("north mirage", [387], 38.7),
    ("corner mirage", [], 47.0),
  ]

  for place, (name, tags, distance) in circles {
    screen = press(state, "").screen
    expect screen.contains("At the {name}") and screen.contains("Point 1, circle {place + 1}/4")
    expect screen.contains("0 trees × 20") and screen.contains("Over the point.")
    expect screen.contains("b goes back a circle") == (place > 0)
    expect state.points.is_empty()
    expect state.wood.sample(:medium, state.stations()[place]).map(id => id + 1) == tags

    direct.step_fully_right(edit state)
    state = typing.turn_to(state, 387)
    expect not press(state, "").screen.contains("Distance")
    taped = press(state, "t")
    expect number_after("Distance", taped.screen) == distance
    expect number_after("Limit", taped.screen) == 45.5 and not taped.screen.contains("…")
    state = taped.state
    direct.count_circle(edit state, tags)
  }

  screen = press(state, "").screen
  expect screen.contains("120.0 sq ft/acre") and screen.contains("Tallies: 6")
  expect state.points.size == 1 and state.spot == corner_stake
  for (key, reason) in [("\r", "taken this stake"), ("s", "can't change"), ("g", "same gauge")] {
    expect press(state, key).screen.contains(reason)
  }
}

test "Enter leads on to the next circle, after asking if she hasn't turned fully" {
  asked = press(at_corner_stake(), " \r")
  expect asked.screen.contains("y finish this circle")
  expect press(asked.state, "n").screen.contains("At the stake")
  next = press(asked.state, "y ")
  expect next.screen.contains("At the west mirage") and next.screen.contains("2 in all circles")
  expect press(next.state, "l".repeat(20) + "\r").screen.contains("At the north mirage")
}

test "a dropped point isn't in her notes" {
  outcome = after_keys("\r {escape}yk")
  expect outcome.state.points.is_empty() and outcome.state.activity is :walking
}

test "Esc at a mirage drops every circle, and asks first though this one has no tally" {
  var state = at_corner_stake()
  direct.count_circle(edit state, [58, 387, 677])
  asked = press(state, escape)
  expect asked.screen.contains("tally will be lost") and press(asked.state, "n").state == state

  dropped = press(asked.state, "y").state
  expect dropped.activity is :walking and dropped.spot == corner_stake and dropped.points.is_empty()
  expect press(dropped, "\r").state == at_corner_stake()
}

test "Esc at a mirage doesn't ask if no circle has a tally" {
  var state = at_corner_stake()
  direct.count_circle(edit state, [])
  expect press(state, escape).state.activity is :walking
  expect press(state, " {escape}").screen.contains("tally will be lost")
  expect press(state, "q").screen.contains("y quit")
}
