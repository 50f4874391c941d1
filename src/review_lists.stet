// The review's pages that list each miscounted tree and each point.
import extra/term_ui as ui { TableColumn }
import ./app { App }
import ./maps
import ./mirages
import ./miscounts { Fault, Miscount, Reason }
import ./panorama
import ./review { PointReport, Review }
import ./scene
import ./stakes
import ./walk_view
import ./words { tenths }

table TreeField | column: TableColumn {
  point         | TableColumn { title: "Point", width: :fixed(5), align: :right }
  mirage        | TableColumn { title: "Mirage", width: :fixed(6) }
  tree          | TableColumn { title: "Tree", width: :fixed(5), align: :right }
  diameter      | TableColumn { title: "Diameter", width: :fixed(8), align: :right }
  distance      | TableColumn { title: "Distance", width: :fixed(8), align: :right }
  limit         | TableColumn { title: "Limit", width: :fixed(8), align: :right }
  fault         | TableColumn { title: "Fault", width: :fixed(15) }
  reason        | TableColumn { title: "It was" }
}

table PointField | column: TableColumn {
  point          | TableColumn { title: "Point", width: :fixed(5), align: :right }
  stand          | TableColumn { title: "Stand", width: :fixed(11) }
  counted        | TableColumn { title: "Counted", width: :fixed(7), align: :right }
  belonging      | TableColumn { title: "Belong", width: :fixed(6), align: :right }
  usual          | TableColumn { title: "Usual", width: :fixed(5), align: :right }
  near           | TableColumn { title: "Near" }
}

const map_columns = 33

table reason_title(reason: Reason) -> Str {
  :misread_tape  => "taped"
  :hidden        => "hidden"
  :partly_hidden => "partly hidden"
  :close_call    => "a close call"
  :plain         => "plain to see"
}

table lesson(fault: Fault, reason: Reason) -> Str {
  _                | :misread_tape             => "A tree counts when its distance is no more than its limit."
  :missed          | :hidden                   => "The rule holds for hidden trees. Step aside to look behind wide trunks."
  :missed          | :partly_hidden            => "Step aside until you can see both edges of a trunk."
  :wrongly_counted | :hidden or :partly_hidden => "Tape a trunk before you count it, unless it's plainly wider than the gauge."
  _                | :close_call               => "When a trunk looks about as wide as the gauge, tape it."
  _                | :plain                    => "Turn the whole circle, and count just the trunks wider than the gauge."
}

// Returns the row that's selected.
pub fn trees(state: App, found: Review, selected: Size) -> Size {
  if found.miscounts.is_empty() {
    ui.text("\nYou missed no tree, and wrongly counted none.", align: :center)
    ui.spacer()
    return 0
  }

  miscount = found.miscounts[selected]
  ui.canvas((edit frame) => {
    circle = miscount.circle_in(state.points)
    view = panorama.best_view(state.wood, state.gauge, circle.station, miscount.tree)
    scene.draw(edit frame, state.wood, view, view.trunk(miscount.tree), circle.counted)
  })

  ui.text(lesson(miscount.fault, miscount.reason(state.wood, state.gauge, state.points)))

  // Only a staked cruise has mirages.
  fields = TreeField.all.filter(field => field is not :mirage or state.grid is not none)
  columns = fields.map(field => field.column)
  ui.table_list("trees", columns, found.miscounts.size, selected, (row, column) => {
    ui.label(tree_cell(state, found.miscounts[row], fields[column]), align: columns[column].align)
  })
}

fn tree_cell(state: App, miscount: Miscount, field: TreeField) -> Text {
  station = miscount.circle_in(state.points).station
  reading = state.wood.trees[miscount.tree].tape(state.gauge, station)
  match field {
    :point => "{miscount.point + 1}"
    :mirage => mirages.at(station)?.name else ""
    :tree => "{miscount.tree + 1}"
    :diameter => "{tenths(reading.diameter)} in"
    :distance => "{tenths(reading.distance)} ft"
    :limit => "{tenths(reading.limit)} ft"
    :fault => miscount.fault.title
    :reason => reason_title(miscount.reason(state.wood, state.gauge, state.points))
  }
}

// Returns the row that's selected.
pub fn points(state: App, found: Review, selected: Size) -> Size {
  ui.row(gap: 2, () => {
    ui.canvas(
      width: :fixed(map_columns),
      height: :fixed(maps.overview_rows(map_columns)),
      (edit frame) => {
        maps.draw_overview(
          edit frame,
          state.wood,
          state.grid,
          state.points,
          state.points[selected].spot,
        )
      },
    )
    ui.column(width: :fill, () => {
      walk_view.legend(state)
      place = if found.grid is none { "point" } else { "stake and its mirages" }
      ui.text("\nBelong is a faultless count at your {place}.")
      is_whole_grid = stakes.are_all_taken(found.grid, found.points.size)
      gap = if is_whole_grid { "" } else { " The gap between them is luck." }
      ui.text("Usual is the mean count on all ground of that kind.{gap}")
    })
  })

  fields = PointField.all
  columns = fields.map(field => field.column)
  ui.table_list("points", columns, found.points.size, selected, (row, column) => {
    ui.label(point_cell(found.points[row], row, fields[column]), align: columns[column].align)
  })
}

fn point_cell(report: PointReport, row: Size, field: PointField) -> Text {
  match field {
    :point => "{row + 1}"
    :stand => report.terrain.cover.title
    :counted => "{report.counted}"
    :belonging => "{report.belonging}"
    :usual => report.usual.to_fixed(1)
    :near => {
      var near = List<Text>()
      if report.terrain.is_near_edge { near.push("the edge") }
      if report.nearby_point is some(place) { near.push("point {place + 1}") }
      near.join(" and ")
    }
  }
}
