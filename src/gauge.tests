// Cruising handbooks give 2.75, 1.944 and 1.375 feet of limit for each inch of diameter.
test "limits match the published ones" {
  expect Gauge.all.map(gauge => gauge.limit(100)) == [275, 194, 137]
  expect Gauge.all.map(gauge => gauge.limit(240)) == [660, 466, 330]
}

test "a tree exactly at its limit is in, and one a hair further is out" {
  expect Gauge.narrow.takes(120, 330 * 330)
  expect not Gauge.narrow.takes(120, 330 * 330 + 1)
}

test "the thinnest tree is in from its own center, and the thickest is out from across the wood" {
  gauge = each(Gauge.all)
  expect gauge.takes(1, 0) and not gauge.takes(400, 100_000_000)
}

test "the gauges have their published angles, in minutes of arc" {
  expect Gauge.all.map(gauge => (gauge.angle().to_degrees() * 60.0).to_fixed(1))
    == ["104.2", "147.3", "208.4"]
}

test "a trunk at its limit matches the gauge, and at twice that distance looks half as wide" {
  expect [165, 330, 660].map(away => Gauge.narrow.apparent_width(120, away * away)) == [24, 12, 6]
}

test "a trunk is doubtful only within about 4 percent of its limit" {
  expect [316, 317, 344, 345].map(away => Gauge.narrow.apparent_width(120, away * away))
    == [13, 12, 12, 11]
}

test "a tree that's out by a hair doesn't read as a tie" {
  expect Gauge.narrow.tape(120, 330 * 330) == Reading { diameter: 120, distance: 330, limit: 330 }
  expect Gauge.narrow.tape(120, 330 * 330 + 1).distance == 331
}

test "a tree that's in by a hair doesn't read as out" {
  // The limit is 19.445 feet, and the tree is 19.444 away.
  expect Gauge.medium.tape(100, 37_807) == Reading { diameter: 100, distance: 194, limit: 194 }
}
