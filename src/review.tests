// Each kind of bad cruising has to show up under its own cause, and under no other.
import random
import ./fixtures { point_at }
import ./ground { Spot }
import ./growth

fn faultless(wood: Wood, spots: [Spot]) -> List<Point> {
  spots.map(spot => point_at(spot, wood.sample(:medium, spot.station())))
}

fn causes_at(wood: Wood, spots: [Spot]) -> Causes {
  Review.new(wood, :medium, none, faultless(wood, spots)).causes
}

fn inner_spots() -> List<Spot> {
  ground.all_spots().filter(spot => not spot.is_near_edge(:medium))
}

test "miscounts move only their own share of the error" {
  wood = growth.grow(1)
  spots = [Spot { column: 20, row: 50 }, Spot { column: 60, row: 20 }]
  careful = causes_at(wood, spots)
  var points = faultless(wood, spots)
  points[0] = point_at(spots[0], wood.sample(:medium, spots[0].station())[3..])
  careless = Review.new(wood, :medium, none, points)
  expect careful.miscounts() == 0 and careless.causes.miscounts() == -300
  expect careless.miscounts.size == 3
  expect careless.causes == Causes { ..careful, estimate: careful.estimate - 300 }
}

test "keeping to one stand is a bad choice of points, and not luck" {
  wood = growth.grow(each(1..=3))
  pine = causes_at(wood, inner_spots().filter(spot => wood.cover_at(spot) is :old_pine))
  cutover = causes_at(wood, inner_spots().filter(spot => wood.cover_at(spot) is :cutover))
  expect pine.choice() > 400 and cutover.choice() < -400
  expect pine.luck() == 0 and cutover.luck() == 0
}

test "keeping to the edge is a bad choice of points, and not luck" {
  var wood = growth.grow(1)
  wood.covers.fill(:oak_wood)
  edge = causes_at(wood, ground.all_spots().filter(spot => spot.is_near_edge(:medium)))
  expect edge.choice() < -100 and edge.luck() == 0
}

test "moving within a stand changes only the luck" {
  wood = growth.grow(1)
  pine = inner_spots().filter(spot => wood.cover_at(spot) is :old_pine)
  results = random.new(1).sample(pine, 10).map(spot => causes_at(wood, [spot]))
  expect results.all(one => one.choice() == results[0].choice() and one.miscounts() == 0)
  expect results.any(one => one.luck() != results[0].luck())
}

test "luck favors neither side, and stays in its range about 19 times in 20" {
  wood = growth.grow(4)
  by_terrain = survey.usual_counts(wood, :medium, none)
  everywhere = ground.all_spots()
  var rng = random.new(1), total_luck = 0, ordinary = 0
  for _ in 0..1000 {
    spots = List.filled_by(6, _ => everywhere[rng.below(everywhere.size)])
    usual = spots.map(spot => by_terrain[survey.terrain_at(wood, :medium, spot)])
    found = causes.find(wood, :medium, faultless(wood, spots), usual)
    total_luck += found.luck()
    if found.luck().abs() <= found.luck_range { ordinary += 1 }
  }

  expect (total_luck / 1000).abs() <= 20
  expect 930 <= ordinary <= 975
}

// Each point is so many steps east and south of a small grid's corner, which can be anywhere.
type Steps = Int where 0 <= it <= 2
type Layout = List<(Steps, Steps)> where 2 <= it.size <= 8
type Paces = Int where 0 <= it <= 12

test "luck is seldom called rare, however near each other her points are" (
  gauge: Gauge,
  layout: Layout,
  step: Paces,
) {
  set_time_limit(120s)
  var rng = random.new(1), rare = 0
  for seed in 1..=5 {
    wood = growth.grow(seed)
    by_terrain = survey.usual_counts(wood, gauge, none)
    for _ in 0..200 {
      column = rng.below(ground.spot_columns - 2 * step)
      row = rng.below(ground.spot_rows - 2 * step)
      spots = layout.map(((east, south)) => Spot {
        column: column + east * step,
        row: row + south * step,
      })

      usual = spots.map(spot => by_terrain[survey.terrain_at(wood, gauge, spot)])
      found = causes.find(wood, gauge, spots.map(spot => point_at(spot)), usual)
      if found.luck().abs() > found.luck_range { rare += 1 }
    }
  }

  // The aim is 50 in these 1,000. A range so wide that nothing is rare would teach her nothing.
  expect 0 < rare <= 100
}
