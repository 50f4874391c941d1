import ./fixtures { small_wood }
import ./gauge { Gauge }
import ./ground { Spot }
import ./growth { Seed }
import ./plain
import ./typing { drawn_width, holding, number_after, press, walk_to }

test "the tape's limit and the tally's worth are those of her gauge" {
  for (gauge, limit, factor) in [
    (Gauge.narrow, "66.0", 10),
    (:medium, "46.6", 20),
    (:wide, "33.0", 40),
  ] {
    screen = press(holding(gauge, small_wood), "\rt ddl h").screen
    expect screen.contains("Diameter  24.0 in") and screen.contains("Limit     {limit} ft")
    expect screen.contains("2 trees × {factor}") and screen.contains("= {2 * factor} sq ft/acre")
  }
}

test "neither the picture nor the tape misleads her, with any gauge and from any stance" (
  seed: Seed,
  spot: Spot,
  stance: panorama.Stance,
) {
  set_time_limit(120s)
  wood = growth.grow(seed)
  if not wood.is_open(spot) { return }
  steps = (if stance < 0 { "a" } else { "d" }).repeat(stance.abs())
  for gauge in Gauge.all {
    var state = holding(gauge, wood), met = Set<Int>()
    walk_to(edit state, spot)
    var sighted = press(state, "\r{steps}")
    while sighted.screen.contains("\nTree ") {
      tag = number_after("\nTree ", sighted.screen).to_int() else panic("a tag is a number")
      if met.has(tag) { break }
      met.add(tag)
      tree = wood.trees[tag - 1]
      belongs = plain.belongs(tree, gauge, spot)

      width = drawn_width(sighted.screen)
      if width > 12 { expect belongs }
      if width < 12 and not sighted.screen.contains("hidden") { expect not belongs }

      taped = press(sighted.state, "t")
      distance = number_after("Distance", taped.screen)
      limit = number_after("Limit", taped.screen)
      expect (distance <= limit) == belongs
      expect number_after("Diameter", taped.screen) == plain.inches(tree)
      expect distance.is_near(plain.feet_away(tree, spot), 0.1)
      expect limit.is_near(plain.limit_feet(gauge, plain.inches(tree)), 0.1)
      sighted = press(taped.state, "l")
    }
  }
}

test "a step that uncovers the only wide trunk puts it in the gauge" {
  // From this spot, thin trunks cover the only one that's nearly as wide as the gauge.
  var state = holding(:medium, growth.grow(143))
  walk_to(edit state, Spot { column: 80, row: 60 })
  expect press(state, "\r").screen.contains("No trunk in sight")
  stepped = press(state, "\rddd")
  expect stepped.state.activity is :sweeping(current) and current.view.targets().size == 1
  expect stepped.screen.contains("Is it wider than the gauge?")
}
