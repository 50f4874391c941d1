// Whatever keys she presses, her finished points are safe and her review is true to them.
import sim
import extra/term_ui as ui
import extra/tui
import ./app { App }
import ./cruises
import ./fixtures { middle, point_at }
import ./growth
import ./typing { Press, after_keys, careless_keys, down, escape, press, render, right }

test "a finished point stays as it is, whatever she does next in that wood" {
  finished = after_keys("\r lt ll\r").state
  keys = each(
    "KLjh",
    "b ",
    "\rb ",
    "g",
    "?\r",
    "n",
    "qn",
    "\rl t{escape}y",
    "\r \rn",
    "r{right}{down}{escape}",
  )
  expect finished.points == [point_at(middle, [0, 2], taped: [2])]
  expect press(finished, keys).state.points == finished.points
}

const openings: List<Text> = [
  "",
  "q",
  "\r",
  "r",
  "r?",
  "r?{right}",
  "rn",
  "rq",
  "r{right}",
  "r{right}{right}",
]

type FewPresses = List<Press> where it.size <= 8

test "only y to a question loses a finished point, on any screen" {
  check_every_key([each(openings)])
}

test "only y to a question loses a finished point, whatever came before" (steps: FewPresses) {
  set_time_limit(120s)
  check_every_key([sim.one_of(openings)] + steps.map(step => Text(step.keys)))
}

// She finishes a point. After each of these steps, this tries all that the screen listens for.
fn check_every_key(steps: [Text]) {
  var state = after_keys(careless_keys).state, session = ui.Session.new((80, 24))
  for keys in steps {
    session.send_keys(keys)
    is_asked = render(edit session, edit state).contains("This cruise isn't saved.")
    if session.has_quit() or state.points.is_empty() { return }
    for event in session.active_events() {
      expect loses_a_point(state, event) == (is_asked and event is :key(:char('y'), :plain))
    }
  }
}

fn loses_a_point(before: App, take event: tui.Event) -> Bool {
  var state = copy before, session = ui.Session.new((80, 24))
  session.send_event(event)
  _ = render(edit session, edit state)
  session.has_quit() or state.points.first_items(before.points.size) != before.points
}

type Cells = Int where 0 <= it <= 130
type Step = press(Press) | press_twice(Press, Press) | resize(Cells, Cells)

test "any keys at any size leave a review that's true to her notes" (
  seed: growth.Seed,
  steps: List<Step>,
) {
  set_time_limit(120s)
  check_steps(App.new(seed, growth.grow(seed)), "\r l\ry", steps)
}

test "any keys from a mirage on leave a review that's true to her notes" (steps: List<Step>) {
  set_time_limit(120s)
  check_steps(cruises.at_corner_stake(), " l\ry \ry", steps)
}

fn check_steps(take state: App, opening: Str, steps: [Step]) {
  var session = ui.Session.new((80, 24))
  session.send_keys(opening)
  for step in steps {
    before = state
    match step {
      :press(key) => session.send_keys(key.keys)
      :press_twice(first, second) => session.send_keys(first.keys + second.keys, uses_alt: false)
      :resize(columns, rows) => session.resize((columns, rows / 2))
    }

    _ = render(edit session, edit state)
    if state.seed == before.seed {
      expect state.points.first_items(before.points.size) == before.points
    }

    if state.activity is :reviewing(found) {
      wrong = state.points.flat_map(point => point.circles).sum(circle => {
        belonging = Set.of(state.wood.sample(state.gauge, circle.station))
        belonging.difference(circle.counted).size + circle.counted.difference(belonging).size
      })

      expect found.miscounts.size == wrong and found.points.size == state.points.size
    }
  }
}
