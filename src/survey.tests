import ./fixtures { oak, wood_of }
import ./growth

test "the quick count agrees with a sample taken at every spot" {
  wood = growth.grow(3)
  gauge = each(Gauge.all)
  expect count_everywhere(wood, gauge)
    == ground.all_spots().map(spot => Int(wood.sample(gauge, spot.station()).size))
}

// This is why the method works. It ties the gauge's rule to the true total, with no formula shared.
test "away from the edge, counts over the whole wood average out to its true trunk area" {
  wood = wood_of(List.filled_by(200, i => oak(i % 20 * 173 - 1700, i / 20 * 191 - 900, 60 + i)))
  gauge = each(Gauge.all)
  mean = summarize(count_everywhere(wood, gauge)).mean
  expect (mean * F64(gauge.factor) * 10.0 / F64(wood.true_area())).is_near(1.0, 0.005)
}

test "old pine reads higher than cutover, and lower near the edge than within" {
  usual = usual_counts(growth.grow(1), :narrow, none)
  pine = usual[Terrain { cover: :old_pine, is_near_edge: false }].mean
  expect pine > usual[Terrain { cover: :old_pine, is_near_edge: true }].mean
  expect pine > 3.0 * usual[Terrain { cover: :cutover, is_near_edge: false }].mean
}

expect summarize([2, 4, 4, 4, 5, 5, 7, 9]) == Usual { mean: 5.0, variance: 4.0 }
