import random
import ./causes
import ./fixtures { faultless_points, point_at }
import ./growth

test "luck favors neither side, and stays in its range about 19 times in 20" {
  wood = growth.grow(4)
  by_terrain = survey.usual_counts(wood, :medium, none)
  everywhere = ground.all_spots()
  var rng = random.new(1), total_luck = 0, ordinary = 0
  for _ in 0..1000 {
    spots = List.filled_by(6, _ => everywhere[rng.below(everywhere.size)])
    usual = spots.map(spot => by_terrain[survey.terrain_at(wood, :medium, spot)])
    found = causes.find(wood, :medium, none, faultless_points(wood, spots), usual)
    total_luck += found.luck()
    if found.luck().abs() <= found.luck_range { ordinary += 1 }
  }

  expect (total_luck / 1000).abs() <= 20
  expect 930 <= ordinary <= 975
}

// Each point is so many steps east and south of a small grid's corner, which can be anywhere.
type Steps = Int where 0 <= it <= 2
type Layout = List<(Steps, Steps)> where 2 <= it.size <= 8
type Paces = Int where 0 <= it <= 12

test "luck is seldom called rare, however near each other her points are" (
  gauge: Gauge,
  layout: Layout,
  step: Paces,
) {
  set_time_limit(120s)
  var rng = random.new(1), rare = 0
  for seed in 1..=5 {
    wood = growth.grow(seed)
    by_terrain = survey.usual_counts(wood, gauge, none)
    for _ in 0..200 {
      column = rng.below(ground.spot_columns - 2 * step)
      row = rng.below(ground.spot_rows - 2 * step)
      spots = layout.map(((east, south)) => Spot {
        column: column + east * step,
        row: row + south * step,
      })

      usual = spots.map(spot => by_terrain[survey.terrain_at(wood, gauge, spot)])
      found = causes.find(wood, gauge, none, spots.map(spot => point_at(spot)), usual)
      if found.luck().abs() > found.luck_range { rare += 1 }
    }
  }

  // The aim is 50 in these 1,000. A range so wide that nothing is rare would teach her nothing.
  expect 0 < rare <= 100
}
