// Views from above: the ground around the student, and the whole wood.
import extra/tui { Frame, Style }
import ./gauge { Diameter, Gauge }
import ./ground { Position, Spot, pace }
import ./paint { Paint }
import ./stakes { Grid }
import ./tally { Point }
import ./wood { Cover, Wood }

// A cell is twice as tall as it's wide, so a pace is one row or two columns.
const cell_width = pace / 2

pub table cover_glyph(cover: Cover) -> Str {
  :old_pine    => "^"
  :oak_wood    => "\""
  :young_birch => "'"
  :cutover     => "_"
}

pub table trunk_glyph(diameter: Diameter) -> Str {
  1..=99    => "·"
  100..=179 => "•"
  else      => "●"
}

pub fn cover_style(cover: Cover) -> Style {
  paint.floor(cover).toward(paint.white, 0.25).on(paint.floor(cover))
}

const marker_style = Style { ..paint.black.on(paint.brass), bold: true }
const stake_style = Style { ..paint.black.on(paint.white), bold: true }

// In a free cruise the ground near the edge is shaded, as a warning.
fn ground_paint(wood: Wood, gauge: Gauge, grid: Grid?, spot: Spot) -> Paint {
  floor = paint.floor(wood.cover_at(spot))
  if grid is none and spot.is_near_edge(gauge) { floor.toward(paint.black, 0.4) } else { floor }
}

// Draws each trunk near the student, who is in the middle of the frame.
pub fn draw_surroundings(
  edit frame: Frame,
  wood: Wood,
  gauge: Gauge,
  grid: Grid?,
  points: [Point],
  student: Spot,
) {
  left = student.center().east - frame.columns / 2 * cell_width
  top = (student.row - frame.rows / 2) * pace
  for row in 0..frame.rows {
    for column in 0..frame.columns {
      if ground.position_at(left + column * cell_width, top + row * pace) is some(position) {
        frame.put(
          column,
          row,
          " ",
          paint.white.on(ground_paint(wood, gauge, grid, position.spot())),
        )
      } else {
        frame.put(column, row, "░", paint.field.toward(paint.white, 0.1).on(paint.field))
      }
    }
  }

  for tree in wood.trees {
    bark = paint.bark(tree.species).toward(paint.white, 0.35)
    frame.put(
      (tree.position.east - left).floor_div(cell_width),
      (tree.position.south - top).floor_div(pace),
      trunk_glyph(tree.diameter),
      bark.on(ground_paint(wood, gauge, grid, tree.position.spot())),
    )
  }

  for stake in stakes.untaken(wood, grid, points) {
    mark_surroundings(edit frame, student, stake, "+", stake_style)
  }

  for place, point in points {
    mark_surroundings(edit frame, student, point.spot, "{place + 1}", paint.counted)
  }

  mark_surroundings(edit frame, student, student, "@", marker_style)
}

fn mark_surroundings(edit frame: Frame, student: Spot, spot: Spot, text: Str, style: Style) {
  column = frame.columns / 2 + 2 * (spot.column - student.column)
  frame.put(column, frame.rows / 2 + spot.row - student.row, text, style)
}

// How many rows the whole wood needs to keep its shape at this width.
pub fn overview_rows(columns: Size) -> Size { (columns * ground.depth).ceil_div(2 * ground.width) }

// The widest that it can be in this many rows.
pub fn overview_columns(rows: Size) -> Size { rows * 2 * ground.width / ground.depth }

// Draws the stands of the whole wood, stretched to fill the frame. The `marked` spot gets an @.
// It's where she stands as she walks, and the selected point in the review.
pub fn draw_overview(edit frame: Frame, wood: Wood, grid: Grid?, points: [Point], marked: Spot) {
  for row in 0..frame.rows {
    for column in 0..frame.columns {
      middle = Position {
        east: (2 * column + 1) * ground.width / (2 * frame.columns),
        south: (2 * row + 1) * ground.depth / (2 * frame.rows),
      }

      cover = wood.cover_at(middle.spot())
      frame.put(column, row, cover_glyph(cover), cover_style(cover))
    }
  }

  for stake in stakes.untaken(wood, grid, points) {
    mark_overview(edit frame, stake, "+", stake_style)
  }

  for place, point in points {
    mark_overview(edit frame, point.spot, "{place + 1}", paint.counted)
  }

  mark_overview(edit frame, marked, "@", marker_style)
}

fn mark_overview(edit frame: Frame, spot: Spot, text: Str, style: Style) {
  column = spot.center().east * frame.columns / ground.width
  row = spot.center().south * frame.rows / ground.depth
  frame.put(min(column, frame.columns - text.size), row, text, style)
}
