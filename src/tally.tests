import ./fixtures { middle, point_at }

fn estimate_of(gauge: Gauge, tallies: [Size]) -> Int {
  estimate(gauge, tallies.map(tally => point_at(middle, List.filled_by(tally, id => TreeId(id)))))
}

test "the estimate is the factor times the mean tally" {
  expect estimate_of(:narrow, [12]) == 1200
  expect estimate_of(:medium, [5, 6, 6]) == 1133
  expect estimate_of(:wide, [1, 2, 2]) == 667
}

test "a point with no trees pulls the estimate down" {
  expect estimate_of(:medium, [6, 0]) == 600 and estimate_of(:medium, [0]) == 0
}
