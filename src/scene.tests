import ./fixtures { mid_station, oak, small_wood, wood_of }
import ./gauge { Gauge }
import ./ground { Spot }
import ./growth
import ./readback

fn picture(wood: Wood, view: Panorama, aim: Trunk?, counted: Set<TreeId> = Set()) -> List<Text> {
  var frame = Frame.new((41, 12))
  draw(edit frame, wood, view, aim, counted)
  frame.text().lines().map(line => Text(line))
}

test "the gauge is held against the middle of the trunk" {
  wood = wood_of([oak(0, 175, 120)])
  view = Panorama.new(wood, :medium, mid_station, 0)
  rows = picture(wood, view, view.trunk(0))
  expect rows[4].trim() == "████████" and rows[5].trim() == "█[====]█"
}

test "a trunk drawn wider than the gauge is in, and one drawn narrower is out" (
  spot: Spot,
  gauge: Gauge,
) {
  grown = growth.grow(2)
  if not grown.is_open(spot) { return }
  for target in Panorama.new(grown, gauge, spot.station(), 0)
      .targets()
      .filter(trunk => trunk.width < 80) {
    tree = grown.trees[target.id]
    alone = Wood { ..grown, trees: [tree] }
    view = Panorama.new(alone, gauge, spot.station(), 0)
    rows = picture(alone, view, view.trunk(0))
    width = readback.drawn_width(rows.join("\n"))
    expect width == target.width

    // With no other tree, every half cell of ink is one of this trunk's edges.
    expect rows[4].count("▐") == rows[4].count("▐█") and rows[4].count("▌") == rows[4].count("█▌")
    expect width == 2 * "[====]".size
      or (width > 2 * "[====]".size) == tree.is_in(gauge, spot.station())
  }
}

test "a hidden trunk is drawn only once she steps aside" {
  for stance in [0, 2] {
    view = Panorama.new(small_wood, :medium, mid_station, stance)
    expect picture(small_wood, view, view.trunk(1))[4].contains("█") == (stance == 2)
  }
}

test "a counted trunk has one tick on it, even if its middle is hidden" {
  view = Panorama.new(small_wood, :medium, mid_station, each(1, 2))
  expect picture(small_wood, view, view.trunk(0), Set.of([1])).join("").count("✓") == 1
  expect picture(small_wood, view, view.trunk(0)).join("").count("✓") == 0
}

test "a thin trunk that touches the sighted one doesn't add to its ink" {
  side = each(-1, 1)
  for east in 25..45 {
    wood = wood_of([oak(0, 233, 120), oak(side * east, 1400, 120)])
    view = Panorama.new(wood, :medium, mid_station, 0)
    row = picture(wood, view, view.trunk(0))[4]
    expect row.contains("██████") and not row.contains("▐█") and not row.contains("█▌")
  }
}

fn in_256_colors(color: tui.Color) -> Text {
  tui.format_runs([tui.Run { text: " ", style: Style { color } }], :ansi256)
}

// Two trunks seldom touch in just the wrong shades, so this compares colors from many pictures.
test "with 256 colors, no color of a sighted trunk is ever that of anything else in the wood" {
  set_time_limit(120s)
  wood = growth.grow(1)
  var sighted = Set<Text>(), others = Set<Text>()
  for place, spot in ground.all_spots() {
    if place % 37 != 0 or not wood.is_open(spot) { continue }
    view = Panorama.new(wood, :medium, spot.station(), 0)
    for aim in view.targets() {
      var frame = Frame.new((30, 12))
      draw(edit frame, wood, view, aim, Set())
      for run in frame.runs()[..5].flat_map(row => row) {
        if run.text.contains("█") {
          sighted.add(in_256_colors(run.style.color))
        } else if run.text.contains("▒") or run.text.contains(" ") {
          others.add(in_256_colors(run.style.background))
        }
      }
    }
  }

  expect sighted.size > 5 and others.size > 5
  expect sighted.intersection(others).size == 0
}
