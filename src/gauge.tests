// Cruising handbooks give 2.75, 1.944 and 1.375 feet of limit for each inch of diameter.
test "limits match the published ones" {
  expect Gauge.all.map(gauge => gauge.limit(100)) == [275, 194, 137]
  expect Gauge.all.map(gauge => gauge.limit(240)) == [660, 466, 330]
}

test "a tree exactly at its limit is in, and one a hair further is out" {
  expect Gauge.narrow.takes(120, 330 * 330)
  expect not Gauge.narrow.takes(120, 330 * 330 + 1)
}

test "the thinnest tree is in from its own center, and the thickest is out from across the wood" {
  gauge = each(Gauge.all)
  expect gauge.takes(1, 0) and not gauge.takes(400, 100_000_000)
}
