// Acts for the student by pressing keys at the whole interface, which runs with no terminal.
import extra/term_ui as ui
import ./app { App }
import ./direct
import ./growth { Seed }
import ./readback { Outcome }
import ./view

pub const up = "\x1b[A"
pub const down = "\x1b[B"
pub const end = "\x1b[F"
pub const right = "\x1b[C"
pub const left = "\x1b[D"
pub const escape = "\x1b"
pub const shift_left = "\x1b[1;2D"

pub fn render(edit session: ui.Session, edit state: App) -> Text {
  session.render((edit provider) => with ui.View = edit provider { view.show(edit state) }).text()
}

pub fn press(take state: App, keys: Str, size: (Int, Int) = (80, 24)) -> Outcome {
  var session = ui.Session.new(size)
  session.send_keys(keys, uses_alt: false)
  screen = render(edit session, edit state)
  Outcome { state, screen, has_quit: session.has_quit() }
}

// So many paces east, and then so many south. West and north are negative.
pub type Walk = (Int, Int)

// The keys that walk to a point and finish it, with nothing counted.
pub fn point_after(walk: Walk) -> Text {
  (east, south) = walk
  across = (if east < 0 { "h" } else { "l" }).repeat(east.abs())
  along = (if south < 0 { "k" } else { "j" }).repeat(south.abs())
  "{across}{along}\r\ry"
}

// She has taken a point after each of these walks in this wood, and opened the review.
pub fn reviewing(seed: Seed, walks: [Walk]) -> Outcome {
  press(App.new(seed, growth.grow(seed)), walks.map(walk => point_after(walk)).join("") + "r")
}

// In wood 4, two of these points are in the old pine and two in the oak.
pub const pine_and_oak: List<Walk> = [(0, -5), (5, 5), (5, 15), (-20, 0)]

// With the keys, she turns fully and then counts the trees that have these tags.
pub fn count_by_keys(state: App, tags: [Int]) -> App {
  var next = press(state, "l".repeat(30)).state
  for tag in tags {
    direct.sight(edit next, tag)
    next = press(next, " ").state
  }

  next
}
