// `b` takes her back a circle, within the point in progress.
import ./app { App }
import ./cruises { at_corner_stake, corner_stake, holding, staking }
import ./direct
import ./fixtures { small_wood }
import ./gauge { Gauge }
import ./plain
import ./readback { Outcome, expect_shown, number_after }
import ./typing { Press, escape, press, right }

// The trees that belong in each circle of the corner stake.
const belonging: List<List<Int>> = [[58, 387, 677], [387, 677], [387], []]

// In each of the next circles she turns fully, counts these trees, and presses Enter.
fn finish_circles(take state: App, tallies: [List<Int>]) -> App {
  for tags in tallies {
    state = press(typing.step_and_count(state, tags), "\r").state
  }

  state
}

test "b takes her back to the stake, to count a tree that she left out" {
  back = press(finish_circles(at_corner_stake(), [[58, 387]]), "b")
  expect back.state.dialog is none
  expect_shown(back.screen, ["At the stake", "circle 1/4", "2 trees × 20"])

  done = press(finish_circles(back.state, [[677], [387, 677], [387], []]), "")
  expect done.state.points.map(point => point.tally()) == [6]
  expect_shown(done.screen, ["Tallies: 6", "120.0 sq ft/acre"])
  expect press(done.state, "r").screen.contains("Miscounted trees (0)")
}

test "going back restores the trunk in the gauge, its tape reading and her step aside" {
  turned = press(at_corner_stake(), "l".repeat(30)).state
  before = press(typing.turn_to(turned, 387), "tdd")

  back = press(before.state, "\rb")
  expect back == before and number_after("Distance", back.screen) == 22.0
  expect_shown(back.screen, ["Tree 387,", "Stepped 4 ft right.", "You've turned fully."])
  next = press(back.state, "\r")
  expect next.state.dialog is none and next.screen.contains("At the west mirage")
}

test "a circle that she finished without turning is still to be turned" {
  back = press(at_corner_stake(), "\ryb")
  expect_shown(back.screen, ["At the stake", "Keep turning."])
  expect press(back.state, "\r").screen.contains("You haven't turned the whole circle.")
}

test "b asks before it drops a circle with a tally, which then starts afresh" {
  arrived = press(finish_circles(at_corner_stake(), belonging[..1]), "")
  var state = arrived.state
  for tag in belonging[1] {
    state = press(typing.step_and_count(state, [tag]), "t").state
  }

  asked = press(state, "b")
  expect_shown(asked.screen, [
    "This circle's tally will be lost.",
    "y go back a circle  n stay here",
  ])

  stayed = press(asked.state, each("n", escape))
  expect stayed.state == state
  expect_shown(stayed.screen, ["At the west mirage", "2 trees × 20", "5 in all circles"])

  back = press(stayed.state, "by")
  expect_shown(back.screen, ["At the stake", "3 trees × 20"])
  again = press(back.state, "\r")
  expect again == arrived and not again.screen.contains("Distance")
  expect_shown(again.screen, ["At the west mirage", "0 trees × 20", "3 in all circles"])
}

test "a circle that's only taped is dropped with no question" {
  arrived = finish_circles(at_corner_stake(), belonging[..1])
  expect press(arrived, "tdlb\r").state == arrived
}

test "a tree that she wrongly counts after going back is in the review once" {
  back = press(finish_circles(at_corner_stake(), belonging[..2]), "b")
  expect back.screen.contains("At the west mirage")

  done = finish_circles(back.state, [[58], [387], []])
  expect_shown(press(done, "").screen, ["Tallies: 7", "140.0 sq ft/acre"])
  expect press(done, "r").screen.contains("Miscounts          +20.0")
  [row] = press(done, "r{right}").rows().filter(line => line.contains(" ft "))
    else panic("the list has one row")
  expect row.starts_with("1 west 58 ") and row.contains(" 66.7 ft 59.1 ft wrongly counted")
}

test "b does nothing in the instructions or a question" {
  state = typing.step_and_count(finish_circles(at_corner_stake(), belonging[..2]), [387])
  unturned = finish_circles(at_corner_stake(), belonging[..1])
  for (start, keys) in [
    (state, "?"),
    (state, "?{right}"),
    (state, "b"),
    (state, "q"),
    (state, escape),
    (unturned, "?"),
    (unturned, "\r"),
  ] {
    opened = press(start, keys)
    expect opened.state.dialog is not none and press(opened.state, "b") == opened
  }
}

const no_circle = "There's no circle to go back to."

test "b goes back one circle at a time, as far as the stake" {
  north = press(finish_circles(at_corner_stake(), belonging[..3]), "b")
  expect north.state.dialog is none
  expect_shown(north.screen, ["At the north mirage", "1 tree × 20", "6 in all circles"])
  west = press(north.state, "by")
  expect_shown(west.screen, ["At the west mirage", "2 trees × 20", "5 in all circles"])
  stake = press(west.state, "by")
  expect_shown(stake.screen, ["At the stake", "3 trees × 20"])
  expect not stake.screen.contains(no_circle)

  refused = press(stake.state, "b")
  expect_shown(refused.screen, [no_circle, "At the stake", "3 trees × 20", "Tree 677,"])
  expect refused.state.activity == stake.state.activity and refused.state.dialog is none
}

test "there's no circle to go back to at the start, or once she has dropped the point" {
  start = press(staking(:medium, :coarse, cruises.wood_7()), "b")
  expect start.screen.contains(no_circle) and start.state.activity is :walking

  var state = start.state
  direct.walk_to(edit state, corner_stake)
  at_mirage = finish_circles(press(state, "\r").state, belonging[..1])
  dropped = press(press(at_mirage, escape).state, "yb")
  expect_shown(dropped.screen, [no_circle, "0 of 6 stakes taken"])
  expect dropped.state.activity is :walking and dropped.state.spot == corner_stake
  expect press(dropped.state, "\rb").screen.contains(no_circle)
}

test "after a refused b, her next key in the circle works as usual and clears the message" {
  keys = each("l", "h", "a", "d", " ", "t", "\ry", escape)
  expect press(at_corner_stake(), "b{keys}") == press(at_corner_stake(), keys)
}

test "b doesn't reopen a finished point, from its spot, from elsewhere or from the next point" {
  staked = finish_circles(at_corner_stake(), belonging)
  free = press(holding(:medium, small_wood), "\r lll\r").state
  next_point = "L".repeat(11) + "\r "
  keys = each("", "j", next_point)
  for finished in [staked, free] {
    before = press(finished, keys).state
    expect (before.activity is :sweeping(..)) == (keys == next_point)
    refused = press(before, "b")
    expect refused.screen.contains("{no_circle} A finished point can't be changed.")
    expect refused.state.points == finished.points and finished.points.size == 1
    expect refused.state.activity == before.activity and refused.state.spot == before.spot
  }
}

test "b does nothing in the review" {
  keys = "r" + right.repeat(each(0..3))
  reviewing = press(finish_circles(at_corner_stake(), belonging), keys)
  expect press(reviewing.state, "b") == reviewing
}

// These work in a circle, or take her to the next one or the one before.
type Move = Press
  where it is :turn_left | :turn_right | :step_left | :step_right | :tape | :count | :enter_yes
    | :back_yes

// What an onlooker would note of a circle: its last screen, and the tags that she counted.
data Noted { screen: Text, tags: Set<Int> = Set() }

test "however she goes to and fro, each circle is as she last left it, and is reviewed once" (
  gauge: Gauge,
  moves: List<Move>,
) {
  set_time_limit(120s)
  var start = staking(gauge, :coarse, cruises.wood_7())
  direct.walk_to(edit start, corner_stake)
  var now = press(start, "\r")
  var notes: List<Noted> = [Noted { screen: now.screen }]
  stations = plain.stations(gauge, corner_stake)

  // She begins at the north mirage, so that even a few moves can go either way.
  for move in [Press.count, :enter_yes, :count, :enter_yes] + moves {
    if move is :enter_yes and notes.size == stations.size { continue }
    if move is :back_yes and notes.size == 1 { continue }
    now = check_move(now, move, edit notes)
  }

  while notes.size < stations.size { now = check_move(now, :enter_yes, edit notes) }
  done = press(now.state, "\ryr").state
  [point] = done.points else panic("she has one point")
  expect point.circles.map(circle => circle.station) == stations
  var wrong = 0
  for place, station in stations {
    expect Set.of(point.circles[place].counted.map(id => id + 1)) == notes[place].tags
    for id, tree in done.wood.trees {
      if plain.belongs(tree, gauge, station) != notes[place].tags.has(id + 1) { wrong += 1 }
    }
  }

  expect press(done, "").screen.contains("Miscounted trees ({wrong})")
}

// The last of `notes` is for the circle that she's in.
fn check_move(before: Outcome, move: Move, edit notes: List<Noted>) -> Outcome {
  after = press(before.state, move.keys)
  var noted = notes.pop() else panic("she's in a circle")
  match move {
    :back_yes => {
      expect press(before.state, "b").screen.contains("Are you sure?") == not noted.tags.is_empty()
      expect after.screen == notes.last()?.screen
    }
    :enter_yes => {
      expect_shown(after.screen, ["0 trees ×", "Over the point."])
      expect not after.screen.contains("Distance")
      notes += [noted, Noted { screen: after.screen }]
    }
    else => {
      if move is :count and before.screen.contains("\nTree ") {
        tag = number_after("\nTree ", before.screen).to_int() else panic("a tag is a number")
        if noted.tags.has(tag) { _ = noted.tags.swap_remove(tag) } else { noted.tags.add(tag) }
      }

      notes.push(Noted { ..noted, screen: after.screen })
    }
  }

  after
}
