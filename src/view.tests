// These tests type at the whole interface, which a Session runs with no terminal.
import ./fixtures { middle, small_wood }
import ./ground { Spot }

const up = "\x1b[A"
const right = "\x1b[C"
const left = "\x1b[D"
const shift_left = "\x1b[1;2D"

data Outcome { state: App, screen: Text, has_quit: Bool }

fn render(edit session: ui.Session, edit state: App) -> Text {
  session.render((edit provider) => with ui.View = edit provider { show(edit state) }).text()
}

fn after(keys: Str) -> Outcome {
  var state = App.new(1, small_wood), session = ui.Session.new((80, 24))
  session.send_keys(keys, uses_alt: false)
  screen = render(edit session, edit state)
  Outcome { state, screen, has_quit: session.has_quit() }
}

test "arrows and letters walk a pace, and with Shift five" {
  expect after("{up}{right}{right}").state.spot == Spot { column: 57, row: 32 }
  expect after("{shift_left}J").state.spot == Spot { column: 50, row: 38 }
  expect after("hjkl{left}{right}").state.spot == middle
}

test "a walk stops at the edge, and she's warned there" {
  outcome = after("K".repeat(9))
  expect outcome.state.spot == Spot { column: 55, row: 0 }
  expect outcome.screen.contains("near the edge") and not after("").screen.contains("near the edge")
}

test "the legend gives each stand's share of the wood" {
  expect after("").screen.contains("Oak wood    100%")
}

test "g changes the gauge" {
  expect after("").screen.contains("factor 20") and after("g").screen.contains("factor 40")
  expect after("gg").screen.contains("factor 10")
}
