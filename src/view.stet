// What's on every screen. A view runs again after every key, so it changes the state only inside a
// handler.
import extra/term_ui as ui
import ./app { App }
import ./dialogs
import ./ground
import ./paint
import ./review_view
import ./sweep_view
import ./walk_view

pub fn show(edit state: App) {
  // She leaves a wood only by her own yes, and quits without one only if she has nothing to lose.
  claim before App.visit(_, _, _) { last dialogs.confirm returned true }
  claim never uses App.new
  claim before ui.quit() {
    last dialogs.confirm returned true or last App.has_work_to_lose returned false
  }

  // Going back loses a tally only by her own yes.
  claim before App.go_back(student) {
    last dialogs.confirm returned true or not student.would_drop_a_tally()
  }

  // It takes her own yes to finish a circle before she has turned it.
  claim before App.finish_circle(student) {
    last dialogs.confirm returned true or not student.has_turning_left()
  }

  // The key that takes a point doesn't move her first.
  claim before App.start_point(taker) { taker.spot == old state.spot }

  ui.row(gap: 2, () => {
    ui.label("Counting Trees by Angle", style: paint.heading)
    ui.spacer()
    ui.label("wood {state.seed} · {ground.acres} acres · factor {state.gauge.factor}")
  })

  match state.activity {
    :walking => walk_view.show(edit state)
    :sweeping(_) => sweep_view.show(edit state)
    :reviewing(_) => review_view.show(edit state)
  }

  if ui.is_pressed(:char('?')) { state.dialog = :help }
  if ui.is_pressed(:char('q')) { dialogs.ask_to_quit(edit state) }
  if state.dialog is some(dialog) { dialogs.show(edit state, dialog) }
}
