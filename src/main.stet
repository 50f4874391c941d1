// cruise
//
// A forestry trainer: estimate a wood by counting trunks through an angle gauge.
import cli
import io
import screen_io { ScreenIo }
import terminal
import extra/term_ui as ui
import ./app { App }
import ./growth { Seed }
import ./paint
import ./view

// Estimate a wood by counting trunks through an angle gauge.
data Options {
  wood: Seed?,  // the number of a wood to visit again
}

Options is cli.Cli { wood as "--wood N" }

// How long the program has to finish after a signal such as SIGTERM.
const time_to_stop = 5s

// Takes over the terminal, runs the view until it ends, and then puts the terminal back.
fn run_on_screen(edit app: App) -> ui.Ending {
  (ending, received) = terminal.full_screen(time_to_stop, screen => with ScreenIo = screen.io() {
    options = ui.Options { palette: paint.usable(ScreenIo.palette()) }
    ui.run(edit app, options, (edit draft, edit provider) => with ui.View = edit provider {
      view.show(edit draft)
    })
  })

  // If a signal stopped the program, it exits by that signal once main has returned.
  if received is some(signal) { Signals.exit_with_signal(signal) }
  ending
}

fn main() -> u8 {
  options = cli.read<Options>("cruise") catch e { return cli.report(e) }
  seed = options.wood else growth.random_seed()
  var app = App.new(seed, growth.grow(seed))
  app.dialog = :help
  ending = run_on_screen(edit app) catch e {
    return io.report(1, "cruise: can't use the terminal: {e}")
  }

  match ending {
    :quit => 0
    :interrupted => 130  // as a shell reports Ctrl-C
  }
}
