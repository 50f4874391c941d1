// Types at the whole interface, which a Session runs with no terminal.
import extra/term_ui as ui
import ./app { App }
import ./gauge { Gauge }
import ./ground { Spot }
import ./growth { Seed }
import ./stakes { Grid }
import ./view
import ./wood { Wood }

pub const up = "\x1b[A"
pub const down = "\x1b[B"
pub const end = "\x1b[F"
pub const right = "\x1b[C"
pub const left = "\x1b[D"
pub const escape = "\x1b"
pub const shift_left = "\x1b[1;2D"

pub data Outcome { state: App, screen: Text, has_quit: Bool }

// The screen's rows, with one space between words.
pub fn Outcome.rows(self) -> List<Text> {
  @screen.lines().map(line => line.words().list().join(" "))
}

pub fn render(edit session: ui.Session, edit state: App) -> Text {
  session.render((edit provider) => with ui.View = edit provider { view.show(edit state) }).text()
}

pub fn press(take state: App, keys: Str, size: (Int, Int) = (80, 24)) -> Outcome {
  var session = ui.Session.new(size)
  session.send_keys(keys, uses_alt: false)
  screen = render(edit session, edit state)
  Outcome { state, screen, has_quit: session.has_quit() }
}

// She has chosen this gauge, and is in the middle of the wood.
pub fn holding(gauge: Gauge, wood: Wood) -> App {
  var state = App.new(1, wood)
  while state.gauge != gauge { state.change_gauge() }
  state
}

// She has chosen this gauge and grid, and is in the middle of the wood.
pub fn staking(gauge: Gauge, grid: Grid, wood: Wood) -> App {
  var state = holding(gauge, wood)
  while state.grid != grid { state.change_grid() }
  state
}

pub fn wood_7(anchor: Spot = Spot { column: 1, row: 1 }) -> Wood {
  Wood { ..growth.grow(7), anchor }
}

// Moves an anchor so that one of six stakes is within four paces of a corner.
pub fn toward_corner(anchor: Spot) -> Spot {
  Spot { column: (anchor.column % 8 + 51) % 55, row: (anchor.row % 8 + 18) % 22 }
}

pub fn walk_to(edit state: App, spot: Spot) {
  across = spot.column - state.spot.column
  along = spot.row - state.spot.row
  state.walk(if across < 0 { :west } else { :east }, across.abs())
  state.walk(if along < 0 { :north } else { :south }, along.abs())
}

// So many paces east, and then so many south. West and north are negative.
pub type Walk = (Int, Int)

// The keys that walk to a point and finish it, with nothing counted.
pub fn point_after(walk: Walk) -> Text {
  (east, south) = walk
  across = (if east < 0 { "h" } else { "l" }).repeat(east.abs())
  along = (if south < 0 { "k" } else { "j" }).repeat(south.abs())
  "{across}{along}\r\ry"
}

// She has taken a point after each of these walks in this wood, and opened the review.
pub fn reviewing(seed: Seed, walks: [Walk]) -> Outcome {
  press(App.new(seed, growth.grow(seed)), walks.map(walk => point_after(walk)).join("") + "r")
}

// In wood 4, two of these points are in the old pine and two in the oak.
pub const pine_and_oak: List<Walk> = [(0, -5), (5, 5), (5, 15), (-20, 0)]

pub type Route = List<Spot> where 2 <= it.size <= 4

// In each circle at each open spot she counts every other trunk in sight, whatever its width.
pub fn careless_cruise(gauge: Gauge, wood: Wood, route: [Spot]) -> App {
  var state = holding(gauge, wood)
  for spot in route.filter(spot => wood.is_open(spot)) { take_careless_point(edit state, spot) }
  state
}

pub fn take_careless_point(edit state: App, spot: Spot) {
  walk_to(edit state, spot)
  state.start_point()
  while state.activity is :sweeping(current, _) {
    if current.is_full_circle() {
      state.finish_circle()
    } else {
      if current.visited.size % 2 == 1 { state.toggle_count() }
      state.turn(:right)
    }
  }
}

// She steps right aside, and turns to the tree that has this tag.
pub fn sight(edit state: App, tag: Int) {
  for _ in 0..16 { state.step_aside(:right) }
  for _ in state.wood.trees {
    if state.activity is :sweeping(current, _) and current.sighted == tag - 1 { return }
    state.turn(:right)
  }

  panic("the gauge doesn't stop at that tree")
}

// She counts the trees that have these tags, and finishes the circle.
pub fn count_circle(edit state: App, tags: [Int]) {
  for tag in tags {
    sight(edit state, tag)
    state.toggle_count()
  }

  state.finish_circle()
}

// With the keys, she turns fully and then counts the trees that have these tags.
pub fn count_by_keys(state: App, tags: [Int]) -> App {
  var next = press(state, "l".repeat(30)).state
  for tag in tags {
    sight(edit next, tag)
    next = press(next, " ").state
  }

  next
}

// She walks to each of these stakes, and counts faultlessly in its first so many circles, and
// nothing in the rest.
pub fn take_stakes(take state: App, stakes: [Spot], careful_circles: Size = 4) -> App {
  for stake in stakes {
    walk_to(edit state, stake)
    state.start_point()
    for turn, station in state.stations() {
      ids = if turn < careful_circles { state.wood.sample(state.gauge, station) } else { [] }
      count_circle(edit state, ids.map(id => id + 1))
    }
  }

  state
}

// She has taken the first so many of the six stakes in wood 7.
pub fn cruise_of_wood_7(taken: Size, careful_circles: Size = 4) -> App {
  state = staking(:medium, :coarse, wood_7())
  take_stakes(state, state.untaken_stakes()[..taken], careful_circles)
}

// She has started a point at the stake at 1,1 in wood 7.
pub fn at_corner_stake() -> App {
  var state = staking(:medium, :coarse, wood_7())
  walk_to(edit state, Spot { column: 1, row: 1 })
  press(state, "\r").state
}

// How wide the sighted trunk is drawn in the row above the gauge, in half cells.
pub fn drawn_width(screen: Str) -> Int {
  rows = screen.lines()
  above = rows[(rows.find_where(row => row.contains("[====]")) else panic("there's a gauge")) - 1]
  2 * above.count("█") + above.count("▐█") + above.count("█▌")
}

// The number that follows this label on the screen.
pub fn number_after(label: Str, screen: Str) -> F64 {
  rest = screen.cut_text(label).1 else panic("the label is on the screen")
  rest.words().first()?.replace(",", "").trim_suffix(".").to_float()
    else panic("a number follows the label")
}
