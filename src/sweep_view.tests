import ./cruises { at_corner_stake, corner_stake, holding, staking }
import ./direct
import ./fixtures { oak, small_wood, wood_of }
import ./gauge { Diameter, Gauge }
import ./ground { Spot, Station }
import ./growth { Seed }
import ./plain
import ./readback { drawn_width, number_after }
import ./typing { Press, after_keys, escape, left, press, right }
import ./wood { Wood }

test "she steps aside to reach a hidden tree" {
  expect after_keys("\r{right}").screen.contains("Tree 3, oak. Is it wider")
  expect after_keys("\rd{right}").screen.contains("Tree 2, oak. It's partly hidden")
  expect after_keys("\raa{left}").screen.contains("Tree 2, oak. Is it wider")
  expect after_keys("\raa").screen.contains("Stepped 4 ft left")
}

test "the tape tells two doubtful trees apart, and counts neither" {
  out = after_keys("\rlt").screen
  expect out.contains("Diameter  10.0 in") and out.contains("Limit     19.4 ft")
  expect out.contains("Distance  19.5 ft") and out.contains("0 trees")
  expect after_keys("\rllt").screen.contains("Distance  19.4 ft")
}

test "a reading is shown only for a tree that was taped, and is kept" {
  expect not after_keys("\rltl").screen.contains("Distance")
  expect after_keys("\rltlh").screen.contains("Distance  19.5 ft")
}

test "the tape runs from the point, even when she has stepped aside" {
  expect after_keys("\rdddt").screen.contains("Distance  15.0 ft")
}

test "the tape's limit and the tally's worth are those of her gauge" {
  for (gauge, limit, factor) in [
    (Gauge.narrow, "66.0", 10),
    (:medium, "46.6", 20),
    (:wide, "33.0", 40),
  ] {
    screen = press(holding(gauge, small_wood), "\rt ddl h").screen
    expect screen.contains("Diameter  24.0 in") and screen.contains("Limit     {limit} ft")
    expect screen.contains("2 trees × {factor}") and screen.contains("= {2 * factor} sq ft/acre")
  }
}

test "neither the picture nor the tape misleads her, with any gauge and from any stance" (
  seed: Seed,
  spot: Spot,
  stance: panorama.Stance,
) {
  set_time_limit(120s)
  wood = growth.grow(seed)
  if not wood.is_open(spot) { return }
  for gauge in Gauge.all {
    var state = holding(gauge, wood)
    direct.walk_to(edit state, spot)
    check_sightings(press(state, "\r").state, spot.station(), stance)
  }
}

test "nor do they at a mirage" (seed: Seed, anchor: Spot, stance: panorama.Stance) {
  set_time_limit(120s)
  wood = Wood {
    ..growth.grow(seed),
    anchor: Spot { column: anchor.column % 4, row: anchor.row % 4 },
  }

  stake = plain.stakes(wood, :coarse)[0]
  for gauge in Gauge.all {
    var state = staking(gauge, :coarse, wood)
    direct.walk_to(edit state, stake)
    state.start_point()
    for station in plain.stations(gauge, stake)[1..] {
      state.finish_circle()
      check_sightings(state, station, stance)
    }
  }
}

// She has just started a circle at this station. She steps aside, and tapes all the way round.
fn check_sightings(state: App, station: Station, stance: panorama.Stance) {
  (wood, gauge) = (state.wood, state.gauge)
  steps = (if stance < 0 { "a" } else { "d" }).repeat(stance.abs())
  var sighted = press(state, steps), met = Set<Int>()
  while sighted.screen.contains("\nTree ") {
    tag = number_after("\nTree ", sighted.screen).to_int() else panic("a tag is a number")
    if met.has(tag) { break }
    met.add(tag)
    tree = wood.trees[tag - 1]
    belongs = plain.belongs(tree, gauge, station)

    width = drawn_width(sighted.screen)
    if width > 12 { expect belongs }
    if width < 12 and not sighted.screen.contains("hidden") { expect not belongs }

    taped = press(sighted.state, "t")
    distance = number_after("Distance", taped.screen)
    limit = number_after("Limit", taped.screen)
    expect (distance <= limit) == belongs
    expect number_after("Diameter", taped.screen) == plain.inches(tree)
    expect distance.is_near(plain.feet_away(tree, station), 0.1)
    expect limit.is_near(plain.limit_feet(gauge, plain.inches(tree)), 0.1)
    sighted = press(taped.state, "l")
  }
}

test "a step that uncovers the only wide trunk puts it in the gauge" {
  // From this spot, thin trunks cover the only one that's nearly as wide as the gauge.
  var state = holding(:medium, growth.grow(143))
  direct.walk_to(edit state, Spot { column: 80, row: 60 })
  expect press(state, "\r").screen.contains("No trunk in sight")
  stepped = press(state, "\rddd")
  expect stepped.state.activity is :sweeping(current, _) and current.view.targets().size == 1
  expect stepped.screen.contains("Is it wider than the gauge?")
}

test "a stake in a corner leads to three mirages, whose tallies add up to one point" {
  var state = at_corner_stake()
  circles: List<(Text, List<Int>, F64)> = [
    ("stake", [58, 387, 677], 22.0),
    ("west mirage", [387, 677], 34.5),
    ("north mirage", [387], 38.7),
    ("corner mirage", [], 47.0),
  ]

  for place, (name, tags, distance) in circles {
    screen = press(state, "").screen
    expect screen.contains("At the {name}") and screen.contains("Point 1, circle {place + 1}/4")
    expect screen.contains("0 trees × 20") and screen.contains("Over the point.")
    expect screen.contains("b goes back a circle") == (place > 0)
    expect state.points.is_empty()
    expect state.wood.sample(:medium, state.stations()[place]).map(id => id + 1) == tags

    direct.step_fully_right(edit state)
    state = typing.turn_to(state, 387)
    expect not press(state, "").screen.contains("Distance")
    taped = press(state, "t")
    expect number_after("Distance", taped.screen) == distance
    expect number_after("Limit", taped.screen) == 45.5 and not taped.screen.contains("…")
    state = taped.state
    direct.count_circle(edit state, tags)
  }

  screen = press(state, "").screen
  expect screen.contains("120.0 sq ft/acre") and screen.contains("Tallies: 6")
  expect state.points.size == 1 and state.spot == corner_stake
  for (key, reason) in [("\r", "taken this stake"), ("s", "can't change"), ("g", "same gauge")] {
    expect press(state, key).screen.contains(reason)
  }
}

test "Enter leads on to the next circle, after asking if she hasn't turned fully" {
  asked = press(at_corner_stake(), " \r")
  expect asked.screen.contains("y finish this circle")
  expect press(asked.state, "n").screen.contains("At the stake")
  next = press(asked.state, "y ")
  expect next.screen.contains("At the west mirage") and next.screen.contains("2 in all circles")
  expect press(next.state, "l".repeat(20) + "\r").screen.contains("At the north mirage")
}

test "a dropped point isn't in her notes" {
  outcome = after_keys("\r {escape}yk")
  expect outcome.state.points.is_empty() and outcome.state.activity is :walking
}

test "Esc at a mirage drops every circle, and asks first though this one has no tally" {
  var state = at_corner_stake()
  direct.count_circle(edit state, [58, 387, 677])
  asked = press(state, escape)
  expect asked.screen.contains("tally will be lost") and press(asked.state, "n").state == state

  dropped = press(asked.state, "y").state
  expect dropped.activity is :walking and dropped.spot == corner_stake and dropped.points.is_empty()
  expect press(dropped, "\r").state == at_corner_stake()
}

test "Esc at a mirage doesn't ask if no circle has a tally" {
  var state = at_corner_stake()
  direct.count_circle(edit state, [])
  expect press(state, escape).state.activity is :walking
  expect press(state, " {escape}").screen.contains("tally will be lost")
  expect press(state, "q").screen.contains("y quit")
}

// The trees that belong in each circle of the corner stake.
const belonging: List<List<Int>> = [[58, 387, 677], [387, 677], [387], []]

// In each of the next circles she turns fully, counts these trees, and presses Enter.
fn finish_circles(take state: App, tallies: [List<Int>]) -> App {
  for tags in tallies {
    state = press(typing.step_and_count(state, tags), "\r").state
  }

  state
}

fn expect_shown(screen: Str, phrases: [Text]) {
  for phrase in phrases { expect screen.contains(phrase) }
}

const not_turned = "You haven't turned the whole circle."

test "a doubled Enter doesn't finish a mirage that has one trunk" {
  var state = staking(:medium, :coarse, cruises.wood_7(Spot { column: 0, row: 41 }))
  direct.walk_to(edit state, Spot { column: 0, row: 41 })
  mirage = press(typing.step_and_count(press(state, "\r").state, [118]), "\r")
  expect_shown(mirage.screen, ["At the west mirage", "Tree 118,", "Keep turning."])

  asked = press(mirage.state, "\r\r")
  expect asked.screen.contains(not_turned) and asked.state.points.is_empty()
  turned = press(asked.state, "n {right}")
  expect turned.screen.contains("You've turned fully.")
  done = press(turned.state, "\r")
  expect done.state.dialog is none and done.state.points.map(point => point.tally()) == [2]
  expect press(done.state, "r").screen.contains("Miscounted trees (0)")
}

test "taping, counting and stepping aside aren't turning, though there's only one trunk" {
  var state = holding(:medium, growth.grow(7))
  direct.walk_to(edit state, Spot { column: 32, row: 28 })
  for key in ["\r", "t", " ", "d", "a"] {
    state = press(state, key).state
    expect_shown(press(state, "").screen, ["Tree 655,", "Keep turning."])
  }

  expect press(state, "\r").screen.contains(not_turned)
  done = press(state, "\rn{left}\r").state
  expect done.dialog is none and done.points.map(point => point.tally()) == [1]
}

test "a circle with no trunk to turn to needs no turn" {
  var state = holding(:medium, growth.grow(7))
  direct.walk_to(edit state, Spot { column: 33, row: 33 })
  done = press(state, "\r\r").state
  expect done.dialog is none and done.points.map(point => point.tally()) == [0]
}

test "b takes her back to the stake, to count a tree that she left out" {
  back = press(finish_circles(at_corner_stake(), [[58, 387]]), "b")
  expect back.state.dialog is none
  expect_shown(back.screen, ["At the stake", "circle 1/4", "2 trees × 20"])

  done = press(finish_circles(back.state, [[677], [387, 677], [387], []]), "")
  expect done.state.points.map(point => point.tally()) == [6]
  expect_shown(done.screen, ["Tallies: 6", "120.0 sq ft/acre"])
  expect press(done.state, "r").screen.contains("Miscounted trees (0)")
}

test "she finds the same trunk in the gauge, its tape reading and her step aside" {
  turned = press(at_corner_stake(), "l".repeat(30)).state
  before = press(typing.turn_to(turned, 387), "tdd")

  back = press(before.state, "\rb")
  expect back == before and number_after("Distance", back.screen) == 22.0
  expect_shown(back.screen, ["Tree 387,", "Stepped 4 ft right.", "You've turned fully."])
  next = press(back.state, "\r")
  expect next.state.dialog is none and next.screen.contains("At the west mirage")
}

test "a circle that she finished without turning is still to be turned" {
  back = press(at_corner_stake(), "\ryb")
  expect_shown(back.screen, ["At the stake", "Keep turning."])
  expect press(back.state, "\r").screen.contains("You haven't turned the whole circle.")
}

test "b asks before it drops a circle with a tally, which then starts afresh" {
  arrived = press(finish_circles(at_corner_stake(), belonging[..1]), "")
  var state = arrived.state
  for tag in belonging[1] {
    state = press(typing.step_and_count(state, [tag]), "t").state
  }

  asked = press(state, "b")
  expect_shown(asked.screen, [
    "This circle's tally will be lost.",
    "y go back a circle  n stay here",
  ])

  stayed = press(asked.state, each("n", escape))
  expect stayed.state == state
  expect_shown(stayed.screen, ["At the west mirage", "2 trees × 20", "5 in all circles"])

  back = press(stayed.state, "by")
  expect_shown(back.screen, ["At the stake", "3 trees × 20"])
  again = press(back.state, "\r")
  expect again == arrived and not again.screen.contains("Distance")
  expect_shown(again.screen, ["At the west mirage", "0 trees × 20", "3 in all circles"])
}

test "a circle that's only taped is dropped with no question" {
  arrived = finish_circles(at_corner_stake(), belonging[..1])
  expect press(arrived, "tdlb\r").state == arrived
}

test "a tree that she wrongly counts after going back is in the review once" {
  back = press(finish_circles(at_corner_stake(), belonging[..2]), "b")
  expect back.screen.contains("At the west mirage")

  done = finish_circles(back.state, [[58], [387], []])
  expect_shown(press(done, "").screen, ["Tallies: 7", "140.0 sq ft/acre"])
  expect press(done, "r").screen.contains("Miscounts          +20.0")
  [row] = press(done, "r{right}").rows().filter(line => line.contains(" ft "))
    else panic("the list has one row")
  expect row.starts_with("1 west 58 ") and row.contains(" 66.7 ft 59.1 ft wrongly counted")
}

test "b does nothing in the instructions or a question" {
  state = typing.step_and_count(finish_circles(at_corner_stake(), belonging[..2]), [387])
  unturned = finish_circles(at_corner_stake(), belonging[..1])
  for (start, keys) in [
    (state, "?"),
    (state, "?{right}"),
    (state, "b"),
    (state, "q"),
    (state, escape),
    (unturned, "?"),
    (unturned, "\r"),
  ] {
    opened = press(start, keys)
    expect opened.state.dialog is not none and press(opened.state, "b") == opened
  }
}

const no_circle = "There's no circle to go back to."

test "b goes back one circle at a time, as far as the stake" {
  north = press(finish_circles(at_corner_stake(), belonging[..3]), "b")
  expect north.state.dialog is none
  expect_shown(north.screen, ["At the north mirage", "1 tree × 20", "6 in all circles"])
  west = press(north.state, "by")
  expect_shown(west.screen, ["At the west mirage", "2 trees × 20", "5 in all circles"])
  stake = press(west.state, "by")
  expect_shown(stake.screen, ["At the stake", "3 trees × 20"])
  expect not stake.screen.contains(no_circle)

  refused = press(stake.state, "b")
  expect_shown(refused.screen, [no_circle, "At the stake", "3 trees × 20", "Tree 677,"])
  expect refused.state.activity == stake.state.activity and refused.state.dialog is none
}

test "there's no circle to go back to at the start, or once she has dropped the point" {
  start = press(staking(:medium, :coarse, cruises.wood_7()), "b")
  expect start.screen.contains(no_circle) and start.state.activity is :walking

  var state = start.state
  direct.walk_to(edit state, corner_stake)
  at_mirage = finish_circles(press(state, "\r").state, belonging[..1])
  dropped = press(press(at_mirage, escape).state, "yb")
  expect_shown(dropped.screen, [no_circle, "0 of 6 stakes taken"])
  expect dropped.state.activity is :walking and dropped.state.spot == corner_stake
  expect press(dropped.state, "\rb").screen.contains(no_circle)
}

test "once she's told so, her next key in the circle works as usual and clears the message" {
  keys = each("l", "h", "a", "d", " ", "t", "\ry", escape)
  expect press(at_corner_stake(), "b{keys}") == press(at_corner_stake(), keys)
}

test "b doesn't reopen a finished point, from its spot, from elsewhere or from the next point" {
  staked = finish_circles(at_corner_stake(), belonging)
  free = press(holding(:medium, small_wood), "\r lll\r").state
  next_point = "L".repeat(11) + "\r "
  keys = each("", "j", next_point)
  for finished in [staked, free] {
    before = press(finished, keys).state
    expect (before.activity is :sweeping(..)) == (keys == next_point)
    refused = press(before, "b")
    expect refused.screen.contains("{no_circle} A finished point can't be changed.")
    expect refused.state.points == finished.points and finished.points.size == 1
    expect refused.state.activity == before.activity and refused.state.spot == before.spot
  }
}

test "b does nothing in the review" {
  keys = "r" + right.repeat(each(0..3))
  reviewing = press(finish_circles(at_corner_stake(), belonging), keys)
  expect press(reviewing.state, "b") == reviewing
}

// These work in a circle, or take her to the next one or the one before.
type Move = Press
  where it is :turn_left | :turn_right | :step_left | :step_right | :tape | :count | :enter_yes
    | :back_yes

// What an onlooker would note of a circle: its last screen, and the tags that she counted.
data Noted { screen: Text, tags: Set<Int> = Set() }

test "however she goes to and fro, each circle is as she last left it, and is reviewed once" (
  gauge: Gauge,
  moves: List<Move>,
) {
  set_time_limit(120s)
  var start = staking(gauge, :coarse, cruises.wood_7())
  direct.walk_to(edit start, corner_stake)
  var now = press(start, "\r")
  var notes: List<Noted> = [Noted { screen: now.screen }]
  stations = plain.stations(gauge, corner_stake)

  // She begins at the north mirage, so that even a few moves can go either way.
  for move in [Press.count, :enter_yes, :count, :enter_yes] + moves {
    if move is :enter_yes and notes.size == stations.size { continue }
    if move is :back_yes and notes.size == 1 { continue }
    now = check_move(now, move, edit notes)
  }

  while notes.size < stations.size { now = check_move(now, :enter_yes, edit notes) }
  done = press(now.state, "\ryr").state
  [point] = done.points else panic("she has one point")
  expect point.circles.map(circle => circle.station) == stations
  var wrong = 0
  for turn, station in stations {
    expect Set.of(point.circles[turn].counted.map(id => id + 1)) == notes[turn].tags
    for id, tree in done.wood.trees {
      if plain.belongs(tree, gauge, station) != notes[turn].tags.has(id + 1) { wrong += 1 }
    }
  }

  expect press(done, "").screen.contains("Miscounted trees ({wrong})")
}

// The last of `notes` is for the circle that she's in.
fn check_move(before: readback.Outcome, move: Move, edit notes: List<Noted>) -> readback.Outcome {
  after = press(before.state, move.keys)
  var noted = notes.pop() else panic("she's in a circle")
  match move {
    :back_yes => {
      expect press(before.state, "b").screen.contains("Are you sure?") == not noted.tags.is_empty()
      expect after.screen == notes.last()?.screen
    }
    :enter_yes => {
      expect_shown(after.screen, ["0 trees ×", "Over the point."])
      expect not after.screen.contains("Distance")
      notes += [noted, Noted { screen: after.screen }]
    }
    else => {
      if move is :count and before.screen.contains("\nTree ") {
        tag = number_after("\nTree ", before.screen).to_int() else panic("a tag is a number")
        if noted.tags.has(tag) { _ = noted.tags.swap_remove(tag) } else { noted.tags.add(tag) }
      }

      notes.push(Noted { ..noted, screen: after.screen })
    }
  }

  after
}

// These are all the keys of a circle but those that turn or leave it.
type Fidget = Press where it is :step_left | :step_right | :tape | :count | :enter_no

type Paces = Int where -7 <= it <= 7
type FewTrees = List<(Paces, Paces, Diameter)> where it.size <= 4

test "however few the trunks, Enter alone never finishes a circle that she hasn't turned in" (
  gauge: Gauge,
  trees: FewTrees,
  fidgets: List<Fidget>,
) {
  set_time_limit(120s)

  // Each is halfway between spots, so she has room to stand.
  wood = wood_of(trees.map(((east, north, width)) => oak(60 * east + 30, 60 * north, width)))
  var now = press(holding(gauge, wood), "\r")
  if now.screen.contains("No trunk in sight") {
    keys = fidgets.filter(fidget => fidget is not :enter_no).map(fidget => fidget.keys).join("")
    expect press(now.state, "{keys}\r").state.points.size == 1
    return
  }

  for fidget in fidgets + [Press.enter_no] {
    expect now.screen.contains("Keep turning.")
    asked = press(now.state, "\r\r\r")
    expect asked.screen.contains(not_turned) and asked.state.points.is_empty()
    now = press(now.state, fidget.keys)
  }

  // A turn for each tree takes her all the way round, either way.
  for key in ["h", "l"] {
    expect press(now.state, key.repeat(trees.size) + "\r").state.points.size == 1
  }
}
