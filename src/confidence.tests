import ./fixtures { middle, point_at }
import ./plain

fn margin_of(gauge: Gauge, grid: Grid?, tallies: [Size]) -> Int? {
  margin_of_error(
    gauge,
    grid,
    tallies.map(tally => point_at(middle, List.filled_by(tally, id => Size(id)))),
  )
}

test margin_of {
  :medium, :coarse, [6, 10, 6, 5, 1, 9]   => 669
  :medium, :coarse, [4, 4, 4, 4, 4, 4]    => 0
  :medium, :coarse, [5, 0, 0, 0, 0, 0]    => 429  // It's exactly 42.85.
  :medium, :coarse, [6, 10, 6, 5, 1]      => none
  :medium, :middling, [6, 10, 6, 5, 1, 9] => none
  :medium, none, [6, 10, 6, 5, 1, 9]      => none
}

test "the 95% limits agree with plain working" (gauge: Gauge, grid: Grid, drawn: [u8; 15]) {
  tallies = drawn[..grid.stakes].map(tally => Size(tally))
  margin = margin_of(gauge, grid, tallies) else panic("every stake is taken")
  expect (F64(margin) / 10.0).is_near(plain.margin(gauge, tallies.map(tally => F64(tally))), 0.0501)
}
