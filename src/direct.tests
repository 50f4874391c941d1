// Acts for the student by calling App directly. Nothing here presses a key or draws a screen.
import ./app { App }
import ./ground { Spot }
import ./panorama { max_steps_aside }

pub fn walk_to(edit state: App, spot: Spot) {
  across = spot.column - state.spot.column
  along = spot.row - state.spot.row
  state.walk(if across < 0 { :west } else { :east }, across.abs())
  state.walk(if along < 0 { :north } else { :south }, along.abs())
}

// From here the gauge stops even at a hidden trunk.
pub fn step_fully_right(edit state: App) {
  for _ in 0..2 * max_steps_aside { state.step_aside(:right) }
}

// She steps aside, counts the trees that have these tags as she turns, and finishes the circle.
pub fn count_circle(edit state: App, tags: [Int]) {
  if not tags.is_empty() { step_fully_right(edit state) }
  var wanted = Set.of(tags)
  for _ in state.wood.trees {
    if wanted.is_empty() { break }
    if state.activity is :sweeping(point)
        and point.current.sighted is some(id)
        and wanted.has(id + 1) {
      _ = wanted.swap_remove(id + 1)
      state.toggle_count()
    }

    state.turn(:right)
  }

  expect wanted.is_empty()
  state.finish_circle()
}

// She takes a point where she stands, and counts the first so many trunks.
pub fn take_point(edit state: App, trees: Size) {
  state.start_point()
  for _ in 0..trees {
    state.toggle_count()
    state.turn(:right)
  }

  state.finish_circle()
}

// In each circle at this spot she counts every other trunk in sight, whatever its width.
pub fn take_careless_point(edit state: App, spot: Spot) {
  walk_to(edit state, spot)
  state.start_point()
  while state.activity is :sweeping(point) {
    if point.current.is_full_circle() {
      state.finish_circle()
    } else {
      if point.current.visited.size % 2 == 1 { state.toggle_count() }
      state.turn(:right)
    }
  }
}

// She walks to each of these stakes, and counts faultlessly in its first so many circles, and
// nothing in the rest.
pub fn take_stakes(take state: App, stakes: [Spot], careful_circles: Size = 4) -> App {
  for stake in stakes {
    walk_to(edit state, stake)
    state.start_point()
    for place, station in state.stations() {
      ids = if place < careful_circles { state.wood.sample(state.gauge, station) } else { [] }
      count_circle(edit state, ids.map(id => id + 1))
    }
  }

  state
}
