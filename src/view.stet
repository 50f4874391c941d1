// What the screen shows, and what each key does.
import extra/term_ui as ui
import ./app { App }
import ./words { tenths }

// This runs again after every key, so it changes the state only inside a handler.
pub fn show(edit app: App) {
  ui.panel("Limits for factor {app.gauge.factor}", height: :fill, () => {
    for inches in 6..=30 by 6 {
      ui.label("{inches} in: {tenths(app.gauge.limit(inches * 10))} ft")
    }
  })

  if ui.is_pressed(:char('g'), help: "gauge") { app.change_gauge() }
  if ui.is_pressed(:char('q'), help: "quit") { ui.quit() }
  ui.key_help()
}
