// Each kind of bad cruising has to show up under its own cause, and under no other.
import random
import ./fixtures { faultless_points, point_at }
import ./ground { Spot }
import ./growth

fn causes_at(wood: Wood, spots: [Spot]) -> Causes {
  Review.new(wood, :medium, none, faultless_points(wood, spots)).causes
}

fn inner_spots() -> List<Spot> {
  ground.all_spots().filter(spot => not spot.is_near_edge(:medium))
}

test "miscounts move only their own share of the error" {
  wood = growth.grow(1)
  spots = [Spot { column: 20, row: 50 }, Spot { column: 60, row: 20 }]
  careful = causes_at(wood, spots)
  var points = faultless_points(wood, spots)
  points[0] = point_at(spots[0], wood.sample(:medium, spots[0].station())[3..])
  careless = Review.new(wood, :medium, none, points)
  expect careful.miscounts() == 0 and careless.causes.miscounts() == -300
  expect careless.miscounts.size == 3
  expect careless.causes == Causes { ..careful, estimate: careful.estimate - 300 }
}

test "keeping to one stand is a bad choice of points, and not luck" {
  wood = growth.grow(each(1..=3))
  pine = causes_at(wood, inner_spots().filter(spot => wood.cover_at(spot) is :old_pine))
  cutover = causes_at(wood, inner_spots().filter(spot => wood.cover_at(spot) is :cutover))
  expect pine.choice() > 400 and cutover.choice() < -400
  expect pine.luck() == 0 and cutover.luck() == 0
}

test "keeping to the edge is a bad choice of points, and not luck" {
  var wood = growth.grow(1)
  wood.covers.fill(:oak_wood)
  edge = causes_at(wood, ground.all_spots().filter(spot => spot.is_near_edge(:medium)))
  expect edge.choice() < -100 and edge.luck() == 0
}

test "moving within a stand changes only the luck" {
  wood = growth.grow(1)
  pine = inner_spots().filter(spot => wood.cover_at(spot) is :old_pine)
  results = random.new(1).sample(pine, 10).map(spot => causes_at(wood, [spot]))
  expect results.all(one => one.choice() == results[0].choice() and one.miscounts() == 0)
  expect results.any(one => one.luck() != results[0].luck())
}
