// The screen on which the student turns at a point and counts trunks.
import math { tau }
import extra/term_ui as ui
import extra/tui { Frame, Style }
import ./app { App }
import ./gauge { Reading }
import ./mirages
import ./paint
import ./panorama { Trunk, Visibility }
import ./point_in_progress { PointInProgress }
import ./scene
import ./sweep { Sweep }
import ./words { tenths }

const side_columns = 21

table visibility_note(visibility: Visibility) -> Str {
  :clear         => "Is it wider than the gauge?"
  :partly_hidden => "It's partly hidden. Step aside to see all of it."
  :hidden        => "It's hidden from here. Step aside to see it, or tape it."
}

pub fn show(edit state: App) {
  if state.activity is :sweeping(point) { draw(state, point) }

  if ui.is_pressed(:left) or ui.is_pressed(:char('h')) { state.turn(:left) }
  if ui.is_pressed(:right) or ui.is_pressed(:char('l')) { state.turn(:right) }
  if ui.is_pressed(:char('a')) { state.step_aside(:left) }
  if ui.is_pressed(:char('d')) { state.step_aside(:right) }
  if ui.is_pressed(:char(' ')) { state.toggle_count() }
  if ui.is_pressed(:char('t')) { state.tape() }
  if ui.is_pressed(:enter) { state.ask_to_finish_circle() }
  if ui.is_pressed(:char('b')) { state.ask_to_go_back() }
  if ui.is_pressed(:escape) { state.ask_to_drop_point() }
}

fn draw(state: App, point: PointInProgress) {
  current = point.current
  ui.row(gap: 1, () => {
    ui.canvas((edit frame) => {
      scene.draw(
        edit frame,
        state.wood,
        current.view,
        current.sighted_trunk(),
        current.circle.counted,
      )
    })

    side_panel(state, point)
  })

  if state.refusal is some(refusal) { ui.label(refusal.message, style: paint.warning) }
  ui.label(sighting(state, current))
  ui.label(
    "←→ turn  Space count  t tape  a d step aside  Enter finish  Esc drop  ? help",
    style: paint.quiet,
  )
}

fn side_panel(state: App, point: PointInProgress) {
  current = point.current
  circles = state.stations().size
  trees = current.circle.counted.size
  ui.column(width: :fixed(side_columns), () => {
    progress = if circles > 1 { ", circle {point.circle_number()}/{circles}" } else { "" }
    ui.label("Point {state.points.size + 1}{progress}", style: paint.heading)
    if circles > 1 { ui.label(station_note(current), style: paint.heading) }
    ui.canvas(height: :fixed(9), (edit frame) => draw_dial(edit frame, current))
    ui.label(if current.is_full_circle() { "You've turned fully." } else { "Keep turning." })
    ui.label(stance_note(current.stance))
    ui.label("")
    ui.label("{trees.with_noun("tree", "trees")} × {state.gauge.factor}", style: paint.heading)
    ui.label("= {trees * state.gauge.factor} sq ft/acre")
    if point.circle_number() > 1 { ui.label("{point.tally()} in all circles") }
    ui.label(if point.can_go_back() { "b goes back a circle" } else { "" }, style: paint.quiet)
    if current.sighted is some(id) and current.circle.taped.has(id) {
      tape_reading(state.wood.trees[id].tape(state.gauge, current.circle.station))
    }
  })
}

fn tape_reading(reading: Reading) {
  ui.label("Diameter {tenths(reading.diameter).pad_start(5)} in")
  ui.label("Limit    {tenths(reading.limit).pad_start(5)} ft", style: paint.heading)
  ui.label("Distance {tenths(reading.distance).pad_start(5)} ft", style: paint.heading)
}

// A compass rose with a mark for each trunk that she has sighted.
fn draw_dial(edit frame: Frame, current: Sweep) {
  for tick in 0..24 {
    put_on_dial(edit frame, F64(tick) / 24.0, 1.0, "·", paint.quiet)
  }

  for quarter, name in ["N", "E", "S", "W"] {
    put_on_dial(edit frame, F64(quarter) / 4.0, 0.7, name, paint.quiet)
  }

  put_on_dial(edit frame, 0.0, 0.0, "@", Style {})
  for trunk in current.view.trunks {
    if current.circle.counted.has(trunk.id) {
      put_on_dial(edit frame, share_of_dial(current, trunk), 1.0, "✓", paint.counted)
    } else if current.visited.has(trunk.id) {
      put_on_dial(edit frame, share_of_dial(current, trunk), 1.0, "o", Style {})
    }
  }

  if current.sighted_trunk() is some(trunk) {
    needle = Style { color: paint.brass.color() }
    for reach in [0.25, 0.5, 0.75] {
      put_on_dial(edit frame, share_of_dial(current, trunk), reach, "•", needle)
    }
  }
}

// How far round the dial this trunk is, clockwise from north, from 0 to 1.
fn share_of_dial(current: Sweep, trunk: Trunk) -> F64 {
  F64(trunk.center) / F64(current.view.size())
}

fn put_on_dial(edit frame: Frame, share: F64, reach: F64, mark: Str, style: Style) {
  radius = F64(frame.rows / 2) * reach
  across = (2.25 * radius * (share * tau).sin()).round().to_int_clamped()
  up = (radius * (share * tau).cos()).round().to_int_clamped()
  frame.put(frame.columns / 2 + across, frame.rows / 2 - up, mark, style)
}

fn station_note(current: Sweep) -> Text {
  mirage = mirages.at(current.circle.station) else return "At the stake"
  "At the {mirage.name} mirage"
}

fn stance_note(stance: panorama.Stance) -> Text {
  if stance == 0 { return "Over the point." }
  side = if stance < 0 { "left" } else { "right" }
  "Stepped {stance.abs() * panorama.step_feet} ft {side}."
}

fn sighting(state: App, current: Sweep) -> Text {
  trunk = current.sighted_trunk() else return "No trunk in sight is nearly as wide as the gauge."
  name = "Tree {trunk.id + 1}, {state.wood.trees[trunk.id].species.title}"
  if current.circle.counted.has(trunk.id) { return "{name}: counted. Space takes it back out." }
  if current.circle.taped.has(trunk.id) {
    return "{name}. Count it unless its distance is over its limit."
  }

  "{name}. {visibility_note(current.view.visibility(trunk))}"
}
