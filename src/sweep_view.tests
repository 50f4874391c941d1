// Stepping aside, the tape and the picture, and then what it takes to have turned fully.
import ./cruises { holding, staking }
import ./direct
import ./fixtures { oak, small_wood, wood_of }
import ./gauge { Diameter, Gauge }
import ./ground { Spot, Station }
import ./growth { Seed }
import ./plain
import ./readback { drawn_width, expect_shown, number_after }
import ./typing { Press, after_keys, left, press, right }
import ./wood { Wood }

test "she steps aside to reach a hidden tree" {
  expect after_keys("\r{right}").screen.contains("Tree 3, oak. Is it wider")
  expect after_keys("\rd{right}").screen.contains("Tree 2, oak. It's partly hidden")
  expect after_keys("\raa{left}").screen.contains("Tree 2, oak. Is it wider")
  expect after_keys("\raa").screen.contains("Stepped 4 ft left")
}

test "a step that uncovers the only wide trunk puts it in the gauge" {
  // From this spot, thin trunks cover the only one that's nearly as wide as the gauge.
  var state = holding(:medium, growth.grow(143))
  direct.walk_to(edit state, Spot { column: 80, row: 60 })
  expect press(state, "\r").screen.contains("No trunk in sight")
  stepped = press(state, "\rddd")
  expect stepped.state.activity is :sweeping(point) and point.current.view.targets().size == 1
  expect stepped.screen.contains("Is it wider than the gauge?")
}

test "the tape tells two doubtful trees apart, and counts neither" {
  out = after_keys("\rlt").screen
  expect out.contains("Diameter  10.0 in") and out.contains("Limit     19.4 ft")
  expect out.contains("Distance  19.5 ft") and out.contains("0 trees")
  expect after_keys("\rllt").screen.contains("Distance  19.4 ft")
}

test "a reading is shown only for a tree that was taped, and is kept" {
  expect not after_keys("\rltl").screen.contains("Distance")
  expect after_keys("\rltlh").screen.contains("Distance  19.5 ft")
}

test "the tape runs from the point, even when she has stepped aside" {
  expect after_keys("\rdddt").screen.contains("Distance  15.0 ft")
}

test "she's told how to judge a taped tree, and may count one that's out" {
  start = cruises.at_free_point(7, :medium, Spot { column: 9, row: 8 })
  taped = press(typing.turn_to(start, 145), "t")
  expect_shown(taped.screen, ["Diameter  16.9 in", "Limit     32.8 ft", "Distance  39.3 ft"])
  expect taped.rows().has("Tree 145, pine. Count it unless its distance is over its limit.")

  counted = press(taped.state, " ")
  expect counted.rows().has("Tree 145, pine: counted. Space takes it back out.")
  expect ticks_on_dial(taped.screen) == 0 and ticks_on_dial(counted.screen) == 1
  expect press(counted.state, "\r").screen.contains("y finish the point  n go back")
}

// The picture has ticks too, so this looks only at the side panel.
fn ticks_on_dial(screen: Str) -> Int {
  readback.words_from_column(screen.lines(), 80 - side_columns).sum(word => word.count("✓"))
}

test "a tree that's still hidden at her last step can be taped" {
  stepped =
    press(cruises.at_free_point(8027, :narrow, Spot { column: 103, row: 28 }), "d".repeat(9))
  expect stepped.screen.contains("Stepped 16 ft right.")

  sighted = press(typing.turn_to(stepped.state, 396), "")
  expect sighted.rows()
    .has("Tree 396, pine. It's hidden from here. Step aside to see it, or tape it.")
  taped = press(sighted.state, "t")
  expect_shown(taped.screen, ["Diameter  23.0 in", "Limit     63.2 ft", "Distance  58.1 ft"])
}

test "the tape's limit and the tally's worth are those of her gauge" {
  for (gauge, limit, factor) in [
    (Gauge.narrow, "66.0", 10),
    (:medium, "46.6", 20),
    (:wide, "33.0", 40),
  ] {
    screen = press(holding(gauge, small_wood), "\rt ddl h").screen
    expect screen.contains("Diameter  24.0 in") and screen.contains("Limit     {limit} ft")
    expect screen.contains("2 trees × {factor}") and screen.contains("= {2 * factor} sq ft/acre")
  }
}

test "neither the picture nor the tape misleads her, with any gauge and from any stance" (
  seed: Seed,
  spot: Spot,
  stance: panorama.Stance,
) {
  set_time_limit(120s)
  wood = growth.grow(seed)
  if not wood.is_open(spot) { return }
  for gauge in Gauge.all {
    var state = holding(gauge, wood)
    direct.walk_to(edit state, spot)
    check_sightings(press(state, "\r").state, spot.station(), stance)
  }
}

test "neither the picture nor the tape misleads her at a mirage" (
  seed: Seed,
  anchor: Spot,
  stance: panorama.Stance,
) {
  set_time_limit(120s)
  wood = Wood {
    ..growth.grow(seed),
    anchor: Spot { column: anchor.column % 4, row: anchor.row % 4 },
  }

  stake = plain.stakes(wood, :coarse)[0]
  for gauge in Gauge.all {
    var state = staking(gauge, :coarse, wood)
    direct.walk_to(edit state, stake)
    state.start_point()
    for station in plain.stations(gauge, stake)[1..] {
      state.finish_circle()
      check_sightings(state, station, stance)
    }
  }
}

// She has just started a circle at this station. She steps aside, and tapes all the way round.
fn check_sightings(state: App, station: Station, stance: panorama.Stance) {
  (wood, gauge) = (state.wood, state.gauge)
  steps = (if stance < 0 { "a" } else { "d" }).repeat(stance.abs())
  var sighted = press(state, steps), met = Set<Int>()
  while sighted.screen.contains("\nTree ") {
    tag = number_after("\nTree ", sighted.screen).to_int() else panic("a tag is a number")
    if met.has(tag) { break }
    met.add(tag)
    tree = wood.trees[tag - 1]
    belongs = plain.belongs(tree, gauge, station)

    width = drawn_width(sighted.screen)
    if width > 12 { expect belongs }
    if width < 12 and not sighted.screen.contains("hidden") { expect not belongs }

    taped = press(sighted.state, "t")
    distance = number_after("Distance", taped.screen)
    limit = number_after("Limit", taped.screen)
    expect (distance <= limit) == belongs
    expect number_after("Diameter", taped.screen) == plain.inches(tree)
    expect distance.is_near(plain.feet_away(tree, station), 0.1)
    expect limit.is_near(plain.limit_feet(gauge, plain.inches(tree)), 0.1)
    sighted = press(taped.state, "l")
  }
}

const not_turned = "You haven't turned the whole circle."

test "a doubled Enter doesn't finish a mirage that has one trunk" {
  var state = staking(:medium, :coarse, cruises.wood_7(Spot { column: 0, row: 41 }))
  direct.walk_to(edit state, Spot { column: 0, row: 41 })
  mirage = press(typing.step_and_count(press(state, "\r").state, [118]), "\r")
  expect_shown(mirage.screen, ["At the west mirage", "Tree 118,", "Keep turning."])

  asked = press(mirage.state, "\r\r")
  expect asked.screen.contains(not_turned) and asked.state.points.is_empty()
  turned = press(asked.state, "n {right}")
  expect turned.screen.contains("You've turned fully.")
  done = press(turned.state, "\r")
  expect done.state.dialog is none and done.state.points.map(point => point.tally()) == [2]
  expect press(done.state, "r").screen.contains("Miscounted trees (0)")
}

test "taping, counting and stepping aside aren't turning, though there's only one trunk" {
  var state = holding(:medium, growth.grow(7))
  direct.walk_to(edit state, Spot { column: 32, row: 28 })
  for key in ["\r", "t", " ", "d", "a"] {
    state = press(state, key).state
    expect_shown(press(state, "").screen, ["Tree 655,", "Keep turning."])
  }

  expect press(state, "\r").screen.contains(not_turned)
  done = press(state, "\rn{left}\r").state
  expect done.dialog is none and done.points.map(point => point.tally()) == [1]
}

test "a circle with no trunk to turn to needs no turn" {
  var state = holding(:medium, growth.grow(7))
  direct.walk_to(edit state, Spot { column: 33, row: 33 })
  done = press(state, "\r\r").state
  expect done.dialog is none and done.points.map(point => point.tally()) == [0]
}

// These are all the keys of a circle but those that turn or leave it.
type Fidget = Press where it is :step_left | :step_right | :tape | :count | :enter_no

type Paces = Int where -7 <= it <= 7
type FewTrees = List<(Paces, Paces, Diameter)> where it.size <= 4

test "however few the trunks, Enter alone never finishes a circle that she hasn't turned in" (
  gauge: Gauge,
  trees: FewTrees,
  fidgets: List<Fidget>,
) {
  set_time_limit(120s)

  // Each is halfway between spots, so she has room to stand.
  wood = wood_of(trees.map(((east, north, width)) => oak(60 * east + 30, 60 * north, width)))
  var now = press(holding(gauge, wood), "\r")
  if now.screen.contains("No trunk in sight") {
    keys = fidgets.filter(fidget => fidget is not :enter_no).map(fidget => fidget.keys).join("")
    expect press(now.state, "{keys}\r").state.points.size == 1
    return
  }

  for fidget in fidgets + [Press.enter_no] {
    expect now.screen.contains("Keep turning.")
    asked = press(now.state, "\r\r\r")
    expect asked.screen.contains(not_turned) and asked.state.points.is_empty()
    now = press(now.state, fidget.keys)
  }

  // A turn for each tree takes her all the way round, either way.
  for key in ["h", "l"] {
    expect press(now.state, key.repeat(trees.size) + "\r").state.points.size == 1
  }
}
