// The screen on which the student walks the wood and chooses her points.
import extra/term_ui as ui
import extra/tui { Key, Run }
import unicode/wrapping
import ./app { App }
import ./confidence
import ./ground { Direction }
import ./maps
import ./paint
import ./stakes
import ./tally
import ./wood { Cover }
import ./words { tenths }

const stride = 5
const min_side_columns = 27

// The overview leaves this much for the legend, her estimate and her tallies.
const rows_below_overview = 12

table keys(direction: Direction) -> (Key, Char, Char) {
  :north => (:up, 'k', 'K')
  :south => (:down, 'j', 'J')
  :west  => (:left, 'h', 'H')
  :east  => (:right, 'l', 'L')
}

pub fn show(edit state: App) {
  proved require state.activity is :walking

  ui.with_size((columns, rows) => ui.row(gap: 1, () => {
    ui.canvas((edit frame) => {
      maps.draw_surroundings(
        edit frame,
        state.wood,
        state.gauge,
        state.grid,
        state.points,
        state.spot,
      )
    })

    widest = maps.overview_columns(max(rows - rows_below_overview, 0))
    side_panel(state, max(min(columns / 3, widest), min_side_columns))
  }))

  match state.refusal {
    some(refusal) => {
      is_lost = refusal is :no_stake | :stake_taken
      way_on = if is_lost { " {way_to_stake(state)}" } else { "" }
      ui.label(refusal.message + way_on, style: paint.warning)
    }
    none => ui.label(whereabouts(state))
  }

  ui.label(
    "arrows walk  Shift faster  Enter take a point  r review  g gauge  ? help  q quit",
    style: paint.quiet,
  )

  if ui.is_pressed(:enter) { return state.start_point() }
  for direction in Direction.all {
    (arrow, letter, capital) = keys(direction)
    if ui.is_pressed(arrow) or ui.is_pressed(:char(letter)) { state.walk(direction, 1) }
    if ui.is_pressed(arrow, mods: :shift) or ui.is_pressed(:char(capital)) {
      state.walk(direction, stride)
    }
  }

  if ui.is_pressed(:char('r')) { state.start_review() }
  if ui.is_pressed(:char('g')) { state.change_gauge() }
  if ui.is_pressed(:char('s')) { state.change_grid() }
  if ui.is_pressed(:char('b')) { state.go_back() }
}

fn side_panel(state: App, columns: Size) {
  ui.column(width: :fixed(columns), () => {
    ui.canvas(height: :fixed(maps.overview_rows(columns)), (edit frame) => {
      maps.draw_overview(edit frame, state.wood, state.grid, state.points, state.spot)
    })

    legend(state)
    ui.label("")
    running_estimate(state)
  })
}

pub fn legend(state: App) {
  ui.label("Stand          Area  Points", style: paint.quiet)
  for cover in Cover.all { legend_row(state, cover) }
}

fn legend_row(state: App, cover: Cover) {
  share = "{state.wood.percent_of(cover)}%"
  points = "{state.points.count(point => state.wood.cover_at(point.spot) == cover)}"
  runs: List<Run> = [
    Run { text: maps.cover_glyph(cover).repeat(2), style: maps.cover_style(cover) },
    Run { text: " {cover.title.pad_end(12)}{share.pad_start(4)}{points.pad_start(8)}" },
  ]

  ui.styled_text(runs, wraps: false)
}

fn running_estimate(state: App) {
  if state.grid is some(grid) and not stakes.are_all_taken(grid, state.points.size) {
    ui.label("{state.points.size} of {grid.stakes} stakes taken")
  }

  if state.points.is_empty() { return invitation(state) }

  ui.label("Your estimate", style: paint.quiet)
  ui.label("{tenths(tally.estimate(state.gauge, state.points))} sq ft/acre", style: paint.heading)
  if confidence.margin_of_error(state.gauge, state.grid, state.points) is some(margin) {
    ui.label(confidence.title(margin))
  }

  tallies = state.points.map(point => "{point.tally()}")
  ui.with_size((columns, rows) => {
    for row in tally_rows(tallies, columns, rows) { ui.label(row) }
  })
}

// Leaves out as few of the oldest tallies as it takes to fit the rest.
fn tally_rows(tallies: [Text], columns: Size, rows: Size) -> List<Text> {
  left_out = List
    .filled_by(tallies.size, count => count)
    .partition_point(count => wrap_tallies(tallies, count, columns).size > rows)
  wrap_tallies(tallies, left_out, columns)
}

fn wrap_tallies(tallies: [Text], left_out: Size, columns: Size) -> List<Text> {
  opening = if left_out == 0 { "Tallies:" } else { "Tallies: …" }
  list = "{opening} {tallies[left_out..].join(" ")}"
  wrapping.at_spaces(list, F64(columns), word => F64(word.char_count()))
}

fn invitation(state: App) {
  if state.grid is none {
    ui.text("How much trunk does this wood hold? Take points that stand for all of it.")
    ui.label("s lays a grid of stakes", style: paint.quiet)
  } else {
    ui.text("How much trunk does this wood hold? Take a point at every stake, marked +.")
    ui.label("s changes the grid", style: paint.quiet)
  }
}

fn whereabouts(state: App) -> Text {
  stand = state.wood.cover_at(state.spot).title
  if state.grid is not none {
    "{stand}. {way_to_stake(state)}"
  } else if state.spot.is_near_edge(state.gauge) {
    "{stand}, near the edge. Part of your circle would be empty field."
  } else if tally.nearby_point(state.gauge, state.points, state.spot) is some(place) {
    "{stand}, close to point {place + 1}. You would count many of the same trees."
  } else {
    "{stand}."
  }
}

fn way_to_stake(state: App) -> Text {
  stake = stakes.nearest(state.untaken_stakes(), state.spot)
    else return "No stakes are left. Press r for the review."
  if stake == state.spot { return "You're at a stake. Press Enter to take it." }

  east = stake.column - state.spot.column
  south = stake.row - state.spot.row
  var legs = List<Text>()
  if east != 0 {
    legs.push("{east.abs()} {if east > 0 { "east" } else { "west" }}")
  }

  if south != 0 {
    legs.push("{south.abs()} {if south > 0 { "south" } else { "north" }}")
  }

  "Paces to the nearest stake: {legs.join(" and ")}."
}
