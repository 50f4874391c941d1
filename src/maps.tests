import ./fixtures { middle, oak, point_at, wood_of }

test "trunks are drawn by size, with north at the top" {
  wood = wood_of([oak(60, 60, 240), oak(-90, 0, 120), oak(0, -60, 60), oak(900, 0, 240)])
  var frame = Frame.new((7, 3))
  draw_surroundings(edit frame, wood, :medium, none, [], middle)
  expect frame.text().lines() == ["     ●", "•  @", "   ·"]
}

test "the ground beyond the edge looks different" {
  var frame = Frame.new((7, 3))
  draw_surroundings(edit frame, wood_of([]), :medium, none, [], Spot { column: 0, row: 0 })
  expect frame.text().lines() == ["░░░░░░░", "░░ @", "░░"]
}

test "the marked spot is always on the overview" (spot: Spot) {
  var frame = Frame.new((26, 8))
  draw_overview(edit frame, wood_of([]), none, [], spot)
  expect frame.text().count("@") == 1
}

test "finished points are numbered" {
  points = [point_at(Spot { column: 54, row: 32 }), point_at(Spot { column: 56, row: 34 })]
  var frame = Frame.new((7, 3))
  draw_surroundings(edit frame, wood_of([]), :medium, none, points, middle)
  expect frame.text().lines() == [" 1", "   @", "     2"]
}

test "a stake is marked until it's taken" {
  student = Spot { column: 54, row: 32 }
  for (point, mark) in [(point_at(student), "+"), (point_at(middle), "1")] {
    var frame = Frame.new((7, 3))
    draw_surroundings(edit frame, wood_of([]), :medium, :coarse, [point], student)
    expect frame.text().lines() == ["", "   @", "     {mark}"]
  }
}

test "the overview has every stake, as a mark or a number" (anchor: Spot, grid: Grid) {
  wood = Wood { ..wood_of([]), anchor }
  [first, second, ..] = grid.lay_out(wood) else panic("a grid has stakes")
  var frame = Frame.new((27, 9))
  draw_overview(edit frame, wood, grid, [point_at(first)], second)
  expect frame.text().count("+") == grid.stakes - 2 and frame.text().count("1") == 1
}
