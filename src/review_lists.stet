// The review's pages that list each miscounted tree and each point.
import extra/term_ui as ui { TableColumn }
import ./app { App }
import ./maps
import ./mirages
import ./miscounts { Fault, Miscount, Reason }
import ./panorama
import ./review { PointReport, Review }
import ./scene
import ./stakes
import ./walk_view
import ./words { tenths }

const tree_columns = [
  TableColumn { title: "Point", width: :fixed(5), align: :right },
  TableColumn { title: "Tree", width: :fixed(5), align: :right },
  TableColumn { title: "Diameter", width: :fixed(8), align: :right },
  TableColumn { title: "Distance", width: :fixed(8), align: :right },
  TableColumn { title: "Limit", width: :fixed(8), align: :right },
  TableColumn { title: "Fault", width: :fixed(15) },
  TableColumn { title: "It was" },
]

// A staked cruise's list has this too, after the point.
const mirage_column = TableColumn { title: "Mirage", width: :fixed(6) }

const point_columns = [
  TableColumn { title: "Point", width: :fixed(5), align: :right },
  TableColumn { title: "Stand", width: :fixed(11) },
  TableColumn { title: "Counted", width: :fixed(7), align: :right },
  TableColumn { title: "Belong", width: :fixed(6), align: :right },
  TableColumn { title: "Usual", width: :fixed(5), align: :right },
  TableColumn { title: "Near" },
]

const map_columns = 33

table reason_title(reason: Reason) -> Str {
  :misread_tape  => "taped"
  :hidden        => "hidden"
  :partly_hidden => "partly hidden"
  :close_call    => "a close call"
  :plain         => "plain to see"
}

table lesson(fault: Fault, reason: Reason) -> Str {
  _                | :misread_tape             => "A tree counts when its distance is no more than its limit."
  :missed          | :hidden                   => "The rule holds for hidden trees. Step aside to look behind wide trunks."
  :missed          | :partly_hidden            => "Step aside until you can see both edges of a trunk."
  :wrongly_counted | :hidden or :partly_hidden => "Tape a trunk before you count it, unless it's plainly wider than the gauge."
  _                | :close_call               => "When a trunk looks about as wide as the gauge, tape it."
  _                | :plain                    => "Turn the whole circle, and count just the trunks wider than the gauge."
}

// Returns the row that's selected.
pub fn trees(state: App, found: Review, selected: Size) -> Size {
  if found.miscounts.is_empty() {
    ui.text("\nYou missed no tree, and wrongly counted none.", align: :center)
    ui.spacer()
    return 0
  }

  miscount = found.miscounts[selected]
  ui.canvas((edit frame) => {
    circle = miscount.circle_in(state.points)
    view = panorama.best_view(state.wood, state.gauge, circle.station, miscount.tree)
    scene.draw(edit frame, state.wood, view, view.trunk(miscount.tree), circle.counted)
  })

  ui.text(lesson(miscount.fault, miscount.reason(state.wood, state.gauge, state.points)))
  var columns = copy tree_columns[..]
  if state.grid is not none { columns.insert(1, mirage_column) }
  ui.table_list("trees", columns, found.miscounts.size, selected, (row, column) => {
    ui.label(tree_cell(state, found.miscounts[row], column), align: columns[column].align)
  })
}

fn tree_cell(state: App, miscount: Miscount, column: Size) -> Text {
  station = miscount.circle_in(state.points).station
  reading = state.wood.trees[miscount.tree].tape(state.gauge, station)
  match if state.grid is none and column > 0 { column + 1 } else { column } {
    0 => "{miscount.point + 1}"
    1 => mirages.at(station)?.name else ""
    2 => "{miscount.tree + 1}"
    3 => "{tenths(reading.diameter)} in"
    4 => "{tenths(reading.distance)} ft"
    5 => "{tenths(reading.limit)} ft"
    6 => miscount.fault.title
    else => reason_title(miscount.reason(state.wood, state.gauge, state.points))
  }
}

// Returns the row that's selected.
pub fn points(state: App, found: Review, selected: Size) -> Size {
  ui.row(gap: 2, () => {
    ui.canvas(
      width: :fixed(map_columns),
      height: :fixed(maps.overview_rows(map_columns)),
      (edit frame) => {
        maps.draw_overview(
          edit frame,
          state.wood,
          state.grid,
          state.points,
          state.points[selected].spot,
        )
      },
    )
    ui.column(width: :fill, () => {
      walk_view.legend(state)
      place = if found.grid is none { "point" } else { "stake and its mirages" }
      ui.text("\nBelong is a faultless count at your {place}.")
      is_whole_grid = stakes.are_all_taken(found.grid, found.points.size)
      gap = if is_whole_grid { "" } else { " The gap between them is luck." }
      ui.text("Usual is the mean count on all ground of that kind.{gap}")
    })
  })

  ui.table_list("points", point_columns, found.points.size, selected, (row, column) => {
    ui.label(point_cell(found.points[row], row, column), align: point_columns[column].align)
  })
}

fn point_cell(report: PointReport, row: Size, column: Size) -> Text {
  match column {
    0 => "{row + 1}"
    1 => report.terrain.cover.title
    2 => "{report.counted}"
    3 => "{report.belonging}"
    4 => report.usual.to_fixed(1)
    else => {
      var near = List<Text>()
      if report.terrain.is_near_edge { near.push("the edge") }
      if report.crowds is some(place) { near.push("point {place + 1}") }
      near.join(" and ")
    }
  }
}
