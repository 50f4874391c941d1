// Acts for the student by pressing keys at the whole interface, which runs with no terminal.
import extra/term_ui as ui
import ./app { App }
import ./fixtures { small_wood }
import ./growth { Seed }
import ./readback { Outcome }
import ./view

pub const up = "\x1b[A"
pub const down = "\x1b[B"
pub const end = "\x1b[F"
pub const right = "\x1b[C"
pub const left = "\x1b[D"
pub const escape = "\x1b"
pub const shift_left = "\x1b[1;2D"

// What a drawn test can press. A `y` or an `n` answers a question, if there is one.
pub table Press | keys: Str {
  north         | "\x1b[A"
  south         | "\x1b[B"
  west          | "\x1b[D"
  east          | "\x1b[C"
  stride        | "K"
  turn_left     | "h"
  turn_right    | "l"
  step_left     | "a"
  step_right    | "d"
  tape          | "t"
  count         | " "
  enter         | "\r"
  enter_yes     | "\ry"
  enter_no      | "\rn"
  back          | "b"
  back_yes      | "by"
  review        | "r"
  gauge         | "g"
  grid          | "s"
  escape        | "\x1b"
  yes           | "y"
  no            | "n"
  help          | "?"
}

pub fn render(edit session: ui.Session, edit state: App) -> Text {
  session.render((edit provider) => with ui.View = edit provider { view.show(edit state) }).text()
}

pub fn press(take state: App, keys: Str, size: (Int, Int) = (80, 24)) -> Outcome {
  var session = ui.Session.new(size)
  session.send_keys(keys, uses_alt: false)
  screen = render(edit session, edit state)
  Outcome { state, screen, has_quit: session.has_quit() }
}

// She presses these keys in the middle of `small_wood`, at the start of a free cruise.
pub fn after_keys(keys: Str) -> Outcome { press(App.new(1, small_wood), keys) }

// There, these take a point that counts tags 1 and 3, so it misses 2 and 4.
pub const careless_keys = "\r l ll\r"

// So many paces east, and then so many south. West and north are negative.
pub type Walk = (Int, Int)

pub fn keys_to_walk(walk: Walk) -> Text {
  (east, south) = walk
  across = (if east < 0 { "h" } else { "l" }).repeat(east.abs())
  along = (if south < 0 { "k" } else { "j" }).repeat(south.abs())
  across + along
}

// The keys that walk to a point and finish it, with nothing counted.
pub fn keys_for_empty_point(walk: Walk) -> Text { keys_to_walk(walk) + "\r\ry" }

// She takes an empty point after each of these walks in this wood, and opens the review.
pub fn review_after(seed: Seed, walks: [Walk]) -> Outcome {
  press(
    App.new(seed, growth.grow(seed)),
    walks.map(walk => keys_for_empty_point(walk)).join("") + "r",
  )
}

// In wood 4, two of these points are in the old pine and two in the oak.
pub const pine_and_oak: List<Walk> = [(0, -5), (5, 5), (5, 15), (-20, 0)]

// She turns right until she's shown the tree that has this tag. She doesn't step aside.
pub fn turn_to(state: App, tag: Int) -> App {
  var now = press(state, "")
  for _ in state.wood.trees {
    if now.screen.contains("Tree {tag},") { return now.state }
    now = press(now.state, "l")
  }

  panic("the gauge doesn't stop at that tree")
}

// She turns fully, steps as far right as she can, and counts the trees that have these tags.
pub fn step_and_count(state: App, tags: [Int]) -> App {
  var next = press(state, "l".repeat(30) + "d".repeat(16)).state
  for tag in tags { next = press(turn_to(next, tag), " ").state }
  next
}
