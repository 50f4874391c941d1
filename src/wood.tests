import math { pi }
import ./fixtures { mid_station, oak, wood_of }
import ./growth

test "a sample has the trees within their limits, even one that's right behind another" {
  wood = wood_of([oak(0, 100, 200), oak(0, 330, 120), oak(331, 0, 120), oak(-600, 0, 240)])
  expect wood.sample(:narrow, mid_station) == [0, 1, 3]
  expect wood.sample(:wide, mid_station) == [0]
}

test "samples agree with the angle that each trunk fills" (spot: Spot, gauge: Gauge) {
  wood = growth.grow(1)
  sample = wood.sample(gauge, spot.station())
  half_gauge_sine = (F64(gauge.factor) / 43560.0).sqrt()
  for id, tree in wood.trees {
    east = F64(tree.position.east) / 10.0 - (F64(spot.column) * 6.0 + 3.0)
    south = F64(tree.position.south) / 10.0 - (F64(spot.row) * 6.0 + 3.0)
    excess = F64(tree.diameter) / 240.0 - half_gauge_sine * east.hypot(south)

    // Floats can't settle a tie, which gauge.tests covers.
    if excess.abs() > 1e-12 { expect sample.has(id) == (excess > 0.0) }
  }
}

test "six two-foot trunks on six acres make pi square feet per acre" {
  expect wood_of(List.filled_by(6, i => oak(i * 100, 0, 240))).true_area() == 31
  expect wood_of([]).true_area() == 0
}

test "the true total is the area of every trunk" {
  wood = growth.grow(each(1..=5))
  square_feet = wood.trees.sum(tree => pi * (F64(tree.diameter) / 240.0).powi(2))
  expect (F64(wood.true_area()) / 10.0).is_near(square_feet / 6.0, 0.0501)
}

test "there's no room to stand within half a foot of the bark" {
  expect oak(15, 0, 240).blocks(mid_station) and not oak(16, 0, 240).blocks(mid_station)
}
