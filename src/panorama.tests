import ./fixtures { mid_station, middle, oak, wood_of }
import ./gauge { Diameter }
import ./ground { Spot }
import ./growth

fn visibility_of(wood: Wood, id: TreeId, stance: Stance) -> Visibility {
  view = Panorama.new(wood, :medium, mid_station, stance)
  view.visibility(view.trunk(id) else panic("it's too far off to draw"))
}

test "targets go clockwise from north, and leave out trunks that are plainly too thin" {
  wood =
    wood_of([oak(-99, 0, 99), oak(0, -99, 99), oak(99, 0, 99), oak(0, 99, 99), oak(300, 300, 99)])
  view = Panorama.new(wood, :medium, mid_station, 0)
  expect view.targets().map(trunk => trunk.id) == [3, 2, 1, 0]
  expect view.trunks.size == 5
}

test "a hidden trunk comes out as she steps aside, on the side that she steps to" {
  wood = wood_of([oak(150, 0, 300), oak(300, 0, 200)])
  expect [0, 1, 2].map(stance => visibility_of(wood, 1, stance))
    == [:hidden, :partly_hidden, :clear]
  expect visibility_of(wood, 0, each(-2..=2)) is :clear
  expect Panorama.new(wood, :medium, mid_station, 2).targets().map(trunk => trunk.id) == [0, 1]
  expect Panorama.new(wood, :medium, mid_station, -2).targets().map(trunk => trunk.id) == [1, 0]
}

test "a trunk hides another across north, where the circle joins" {
  expect visibility_of(wood_of([oak(2, 100, 240), oak(-2, 300, 200)]), 1, 0) is :hidden
}

// Returns the trees that belong at this station, but that she can't turn to from any stance.
fn unreachable(wood: Wood, gauge: Gauge, station: Station) -> List<TreeId> {
  var left = wood.sample(gauge, station)
  for stance in -max_steps_aside..=max_steps_aside {
    if left.is_empty() { break }
    targets = Panorama.new(wood, gauge, station, stance).targets()
    left.retain(id => not targets.any(trunk => trunk.id == id))
  }

  left
}

// A few spots in all the woods are exceptions. app.tests has them, as she can still count there.
test "every tree that belongs can be found by stepping aside" (
  seed: growth.Seed,
  spots: List<Spot>,
) {
  wood = growth.grow(seed)
  for spot in spots.filter(spot => wood.is_open(spot)) {
    expect Gauge.all.all(gauge => unreachable(wood, gauge, spot.station()).is_empty())
  }
}

test "a tree that belongs can be found close behind the thickest trunk, near or far" {
  gauge = each(Gauge.all)
  var wood = wood_of([])
  for near in 22..gauge.limit(400) - 40 {
    var diameter: Diameter = 1
    while gauge.limit(diameter) < near + 40 { diameter += 1 }
    wood.trees = [oak(0, near, 400), oak(0, near + 40, diameter)]
    expect wood.sample(gauge, mid_station) == [0, 1]
      and unreachable(wood, gauge, mid_station).is_empty()
  }
}

test "no spot is so near a sapling that each step aside goes right round it" {
  wood = wood_of([oak(1, 3, 50), oak(50, 150, 100)])
  expect not wood.is_open(middle)
}
