// These tests run the real main on a fake terminal. Time is simulated, so waiting takes no time.
import sockets { FakeSignals }
import system { FakeEnv, FakeLog, FakeStdin, FakeStdout }
import unix { FakeTerminal }
import ./gauge { Gauge }
import ./ground { Spot }
import ./monitor
import ./readback
import ./typing { right }

with Env = FakeEnv.new(),
  Log = FakeLog.new(),
  Signals = FakeSignals.new(),
  Stdin = FakeStdin { input: [], stays_open: true },
  Stdout, Console = FakeStdout.new(),
  Terminal = FakeTerminal.new()

test "q quits, and the terminal is put back" {
  // If the q were lost, the program would rightly keep running.
  run_as_written()
  Stdin.after(1s, "\r")
  Stdin.after(2s, "q")
  expect main() == 0 and Terminal.mode is :normal
  expect Stdout.out.contains("How to cruise") and Stdout.out.contains("Old pine")
}

test "Ctrl-C isn't a success" {
  run_as_written()
  Stdin.after(1s, "\x03")
  expect main() == 130
}

test "the terminal is put back after SIGTERM" {
  run_as_written()  // If the signal were lost, the program would rightly keep running.
  Signals.after(1s, :term)
  _ = main()
  expect Terminal.mode is :normal and Signals.exit_signal == :term
}

test "it says so if there's no terminal" {
  Terminal.attached = false
  expect main() == 1 and Log.lines.any(line => line.contains("can't use the terminal"))
}

test "--wood chooses the wood" with Env = FakeEnv { vars: Map(), arguments: ["--wood", "42"] } {
  run_as_written()
  Stdin.after(1s, "q")
  expect main() == 0 and Stdout.out.contains("wood 42 ")
}

test "a wood's number can't be negative"
    with Env = FakeEnv { vars: Map(), arguments: ["--wood=-1"] } {
  run_as_written()
  expect main() == 2
}

test "--anchor places the stakes"
    with Env = FakeEnv { vars: Map(), arguments: ["--wood", "7", "--anchor", "1,1"] } {
  run_as_written()
  Stdin.after(1s, "\rs")
  Stdin.after(2s, "q")
  expect main() == 0
  expect monitor.screens(Stdout.out).any(screen => screen.text().contains("1 east and 10 north"))
}

test "--anchor doesn't turn stakes on"
    with Env = FakeEnv { vars: Map(), arguments: ["--wood", "7", "--anchor", "1,1"] } {
  run_as_written()
  Stdin.after(1s, "\r")
  Stdin.after(2s, "q")
  expect main() == 0
  expect monitor.screens(Stdout.out).any(screen => {
    screen.text().contains("s lays a grid of stakes") and not screen.text().contains("+")
  })
}

test "an anchor that's malformed or outside the wood is refused" {
  run_as_written()
  anchor = each("110,0", "0,66", "5", "-1,0", "0,-1", "", ",", "1,", "1,1,1", "1.5,1", "a,b")
  with Env = FakeEnv { vars: Map(), arguments: ["--wood", "7", "--anchor", anchor] } {
    expect main() == 2
  }

  expect Log.lines.any(line => line.contains("--anchor"))
}

// Types each of these in turn, in this wood and on this kind of terminal.
fn play(seed: Seed, term: Str, keys: [Text]) -> List<monitor.Screen> {
  run_as_written()
  for place, typed in keys + ["qy"] { Stdin.after(1s * (place + 1), typed) }
  with Env = FakeEnv {
    vars: Map.of_pairs([(Text("TERM"), Text(term))]),
    arguments: ["--wood", "{seed}"],
    trusts_arguments: true,
  } {
    expect main() == 0
  }

  monitor.screens(Stdout.out)
}

test "the first cruise in README.md runs as shown" {
  steps: List<Text> = ["\r", "\r", " ", right, right, " ", right, " ", "\r", "y", "r"]
  screens = play(7, "xterm-256color", steps).map(screen => screen.text())
  for shown in ["218, oak: counted", "332, oak. Is it", "128, oak: counted", "592, oak: counted"] {
    expect screens.any(screen => screen.contains("Tree {shown}"))
  }

  summary = screens.first_where(screen => screen.contains("True total")) else panic("it's reviewed")
  readback.expect_shown(summary, [
    "Your estimate       60.0",
    "True total         105.7",
    "Error              -45.7",
    "Miscounts         -100.0",
    "Choice of points    +2.2",
    "Sampling luck      +52.1",
    "5 missed and 0 wrongly counted",
  ])
}

test "with 16 colors, a trunk that's plainly out doesn't look wider than the gauge" {
  screens = play(7, "xterm", ["\rggLLLL\r"] + List.filled(15, Text("l")))
  screen = screens.first_where(screen => screen.text().contains("Tree 71, oak. Is it wider"))
    else panic("tree 71 is in plain sight")
  expect readback.drawn_width(screen.text()) + screen.false_width() == 9
}

// The keys that close the help, choose a gauge, and take a point at this spot.
fn keys_to_point(gauge: Gauge, spot: Spot) -> Text {
  walk = typing.keys_to_walk((spot.column - 55, spot.row - 33))
  "\r{"g".repeat(Int(gauge) + 2)}{walk}\r"
}

test "with 256 colors, a birch's dark marks don't join it to the trunk beside it" {
  start = keys_to_point(:narrow, Spot { column: 65, row: 50 })
  screens = play(57, "xterm-256color", [start] + List.filled(30, Text("l")))
  screen = screens.first_where(screen => screen.text().contains("Tree 361, birch. Is it wider"))
    else panic("tree 361 is in plain sight")
  expect readback.drawn_width(screen.text()) + screen.false_width() == 9
}

test "the sighted trunk never blends into what's beside it, on any kind of terminal" (
  seed: Seed,
  gauge: Gauge,
  spot: Spot,
) {
  set_time_limit(120s)
  term = each("dumb", "xterm", "xterm-256color", "xterm-direct")
  turns = List.filled_by(80, turn => Text(if turn % 10 == 9 { "dl" } else { "l" }))
  for screen in play(seed, term, [keys_to_point(gauge, spot)] + turns) {
    expect screen.false_width() == 0
  }
}
