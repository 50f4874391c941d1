// The screen on which the student walks the wood and chooses her points.
import extra/term_ui as ui
import extra/tui { Key, Run }
import ./app { App }
import ./ground { Direction }
import ./maps
import ./paint
import ./wood { Cover }

const stride = 5
const min_side_columns = 27

table keys(direction: Direction) -> (Key, Char, Char) {
  :north => (:up, 'k', 'K')
  :south => (:down, 'j', 'J')
  :west  => (:left, 'h', 'H')
  :east  => (:right, 'l', 'L')
}

pub fn show(edit state: App) {
  ui.with_size((columns, _) => ui.row(gap: 1, () => {
    ui.canvas((edit frame) => {
      maps.draw_surroundings(edit frame, state.wood, state.gauge, state.spot)
    })

    side_panel(state, max(columns / 3, min_side_columns))
  }))

  ui.label(whereabouts(state))
  ui.label("arrows walk  Shift+arrows stride  g gauge  q quit", style: paint.quiet)

  for direction in Direction.all {
    (arrow, letter, capital) = keys(direction)
    if ui.is_pressed(arrow) or ui.is_pressed(:char(letter)) { state.walk(direction, 1) }
    if ui.is_pressed(arrow, mods: :shift) or ui.is_pressed(:char(capital)) {
      state.walk(direction, stride)
    }
  }

  if ui.is_pressed(:char('g')) { state.change_gauge() }
}

fn side_panel(state: App, columns: Size) {
  ui.column(width: :fixed(columns), () => {
    ui.canvas(height: :fixed(maps.overview_rows(columns)), (edit frame) => {
      maps.draw_overview(edit frame, state.wood, state.spot)
    })

    ui.label("Stand          Area", style: paint.quiet)
    for cover in Cover.all {
      ui.styled_text(
        runs: [
          Run { text: maps.cover_glyph(cover).repeat(2), style: maps.cover_style(cover) },
          Run {
            text: " {cover.title.pad_end(12)}" + "{state.wood.percent_of(cover)}%".pad_start(4),
          },
        ],
        wraps: false,
      )
    }
  })
}

fn whereabouts(state: App) -> Text {
  stand = state.wood.cover_at(state.spot).title
  if state.spot.is_near_edge(state.gauge) {
    "{stand}, near the edge. Part of your circle would be empty field."
  } else {
    "{stand}."
  }
}
