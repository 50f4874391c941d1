import ./fixtures { mid_station, oak, small_wood, wood_of }
import ./growth

// The trees that come into the gauge as she turns so many times.
fn turns(edit sweep: Sweep, side: Side, count: Size) -> List<TreeId> {
  var ids = List<TreeId>()
  for _ in 0..count {
    sweep.turn(side)
    ids.push(sweep.sighted else panic("there are trunks in sight"))
  }

  ids
}

test "turning goes round the trunks in sight, either way, and passes over a hidden one" {
  var sweep = Sweep.new(small_wood, :medium, mid_station)
  expect sweep.sighted == 0 and not sweep.is_full_circle()
  expect turns(edit sweep, :right, 4) == [2, 3, 4, 0] and sweep.is_full_circle()
  expect turns(edit sweep, :left, 2) == [4, 3]
}

test "a tree that's found by stepping aside can be counted, and revisited from the point" {
  var sweep = Sweep.new(small_wood, :medium, mid_station)
  sweep.step_aside(:right, small_wood, :medium)
  expect sweep.sighted == 0 and turns(edit sweep, :right, 1) == [1]
  sweep.toggle_count()
  sweep.step_aside(:left, small_wood, :medium)
  expect turns(edit sweep, :right, 5) == [2, 3, 4, 0, 1]
  expect sweep.circle.counted == Set.of([1])
}

test "counting a tree again takes it back out" {
  var sweep = Sweep.new(small_wood, :medium, mid_station)
  sweep.toggle_count()
  sweep.toggle_count()
  expect sweep.circle.counted.is_empty()
}

test "she can only step so far" {
  var sweep = Sweep.new(small_wood, :medium, mid_station)
  for _ in 0..20 { sweep.step_aside(:left, small_wood, :medium) }
  expect sweep.stance == -8
}

test "in a clearing there's nothing to turn to or count" {
  var sweep = Sweep.new(wood_of([]), :medium, mid_station)
  sweep.turn(:left)
  sweep.toggle_count()
  expect sweep.sighted is none and sweep.circle.counted.is_empty() and sweep.is_full_circle()
}

test "she can complete the circle though her step aside has hidden a trunk" {
  wood = wood_of([oak(150, 0, 300), oak(300, 40, 200), oak(0, 100, 100)])
  var sweep = Sweep.new(wood, :medium, mid_station)
  for _ in 0..2 { sweep.step_aside(:right, wood, :medium) }
  expect sweep.view.targets().all(trunk => trunk.id != 1)
  expect Set.of(turns(edit sweep, :right, 3)).size == 3 and sweep.is_full_circle()
}

test "only at her last step does the gauge stop at a trunk that has always been hidden" {
  side = each(Side.all)
  wood = growth.grow(8027)
  var sweep = Sweep.new(wood, :narrow, Station { column: 103, row: 28 })
  for step in 1..=8 {
    sweep.step_aside(side, wood, :narrow)
    expect turns(edit sweep, :right, 60).has(395) == (step == 8)
    expect can_count(sweep, wood, :narrow, 395)
  }
}

test "the gauge passes over a trunk that's plainly too thin, however far she steps" {
  wood = wood_of([oak(0, 270, 100), oak(280, 0, 100)])
  var sweep = Sweep.new(wood, :medium, mid_station)
  for _ in 0..=8 {
    expect turns(edit sweep, :right, 2) == [0, 0]
    sweep.step_aside(:left, wood, :medium)
  }
}
