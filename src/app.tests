// A careful student, who uses only what the keys let her do, has to be able to get it all right.
import ./cruises
import ./panorama

fn sweep_of(state: App) -> Sweep {
  :sweeping(point) = state.activity else panic("she's at a point")
  point.current
}

// Turns the whole circle, tapes each trunk that she hasn't yet, and goes by the tape.
fn tape_all_round(edit state: App) {
  var met = Set<Size>()
  loop {
    state.turn(:right)
    current = sweep_of(state)
    id = current.sighted else return
    if met.has(id) { return }
    met.add(id)
    if current.circle.taped.has(id) { continue }
    state.tape()
    reading = state.wood.trees[id].tape(state.gauge, current.circle.station)
    if reading.distance <= reading.limit { state.toggle_count() }
  }
}

fn take_careful_point(edit state: App) {
  state.start_point()
  for _ in state.stations() { turn_careful_circle(edit state) }
}

fn turn_careful_circle(edit state: App) {
  for _ in 0..panorama.max_steps_aside { state.step_aside(:left) }
  for _ in 0..=2 * panorama.max_steps_aside {
    tape_all_round(edit state)
    state.step_aside(:right)
  }

  state.ask_to_finish_circle()
}

test "a careful student is never charged with a miscount" (seed: Seed, gauge: Gauge, spot: Spot) {
  var state = App { seed, wood: growth.grow(seed), gauge, spot }
  if not state.wood.is_open(spot) { return }

  take_careful_point(edit state)
  state.start_review()
  expect state.activity is :reviewing(found)
    and found.miscounts.is_empty()
    and found.causes.miscounts() == 0
}

test "a careful student is never charged with a miscount at a stake's mirages" (
  seed: Seed,
  gauge: Gauge,
  anchor: Spot,
) {
  wood = Wood { ..growth.grow(seed), anchor: cruises.toward_corner(anchor) }
  var state = App { seed, wood, gauge, grid: :coarse }
  for stake in state.untaken_stakes() {
    state.spot = stake
    take_careful_point(edit state)
  }

  state.start_review()
  expect state.activity is :reviewing(found)
    and found.points.size == 6
    and found.miscounts.is_empty()
    and found.causes.miscounts() == 0
}

test "she can count a tree that's hidden wherever she stands" {
  for (seed, column, row) in [(8027, 103, 28), (10_251, 87, 13), (78_437, 11, 22)] {
    var state = App { seed, wood: growth.grow(seed), gauge: :narrow, spot: Spot { column, row } }
    take_careful_point(edit state)
    state.start_review()
    expect state.activity is :reviewing(found) and found.miscounts.is_empty()
  }
}
