// cruise
//
// A forestry trainer: estimate a wood by counting trunks through an angle gauge.
import cli
import io
import screen_io { ScreenIo }
import terminal
import extra/term_ui as ui
import ./app { App }
import ./ground { Spot }
import ./growth { Seed }
import ./paint
import ./view

// Estimate a wood by counting trunks through an angle gauge.
data Options {
  wood: Seed?,    // the number of a wood to visit again
  anchor: Spot?,  // paces east and south to a spot that the first wood's stakes line up with
}

Options is cli.Cli { wood as "--wood N", anchor as "--anchor C,R" }

// How long the program has to finish after a signal such as SIGTERM.
const time_to_stop = 5s

// Takes over the terminal, runs the view until it ends, and then puts the terminal back.
fn run_on_screen(edit app: App) -> ui.Ending {
  (ending, received) = terminal.full_screen(time_to_stop, screen => with ScreenIo = screen.io() {
    options = ui.Options { palette: paint.usable(ScreenIo.palette()) }
    ui.run(edit app, options, (edit draft, edit provider) => with ui.View = edit provider {
      view.show(edit draft)
    })
  })

  // If a signal stopped the program, it exits by that signal once main has returned.
  if received is some(signal) { Signals.exit_with_signal(signal) }
  ending
}

fn main() -> u8 {
  options = cli.read<Options>("cruise") catch e { return cli.report(e) }
  seed = options.wood else growth.random_seed()
  var wood = growth.grow(seed)
  if options.anchor is some(anchor) { wood.anchor = anchor }
  var app = App.new(seed, wood)
  app.dialog = :help
  ending = run_on_screen(edit app) catch e {
    return io.report(1, "cruise: can't use the terminal: {e}")
  }

  match ending {
    :quit => 0
    :interrupted => 130  // as a shell reports Ctrl-C
  }
}
