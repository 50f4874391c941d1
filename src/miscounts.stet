// Checks the student's tallies against every tree in the wood.
import ./gauge { Gauge, gauge_slices }
import ./panorama { Panorama, Visibility }
import ./tally { Circle, Point }
import ./wood { TreeId, Wood }

pub table Fault   | title: Str {
  missed          | "missed"
  wrongly_counted | "wrongly counted"
}

// `point` is a place in her list of points, and `circle` in that point's circles.
pub data Miscount { point: Size, circle: Size, tree: TreeId, fault: Fault }

pub fn Miscount.circle_in(self, points: [Point]) -> read Circle { points[@point].circles[@circle] }

// Lists the miscounts in order of point, then of circle, and then of tree.
pub fn find(wood: Wood, gauge: Gauge, points: [Point]) -> List<Miscount> {
  // Every missed or wrongly counted tree is listed.
  claim every point_place, point in points {
    every circle_place, circle in point.circles {
      every id, tree in wood.trees {
        if tree.is_in(gauge, circle.station) != circle.counted.has(id) {
          fault: Fault = if circle.counted.has(id) { :wrongly_counted } else { :missed }
          result.has(Miscount { point: point_place, circle: circle_place, tree: id, fault })
        }
      }
    }
  }

  // She's never blamed for a tree that she got right, or for the wrong fault.
  claim every listed in result {
    listed.point < points.size
      and listed.circle < points[listed.point].circles.size
      and listed.tree < wood.trees.size
      and wood.trees[listed.tree].is_in(gauge, points[listed.point].circles[listed.circle].station)
        == (listed.fault is :missed)
      and points[listed.point].circles[listed.circle].counted.has(listed.tree)
        == (listed.fault is :wrongly_counted)
  }

  var found = List<Miscount>()
  for point_place, point in points {
    for circle_place, circle in point.circles {
      for id, tree in wood.trees {
        if fault_of(tree.is_in(gauge, circle.station), circle.counted.has(id)) is some(fault) {
          found.push(Miscount { point: point_place, circle: circle_place, tree: id, fault })
        }
      }
    }
  }

  found
}

table fault_of(belongs: Bool, is_counted: Bool) -> Fault? {
  true  | false => :missed
  false | true  => :wrongly_counted
  _     | _     => none
}

// What most likely led to a miscount.
pub type Reason = misread_tape | hidden | partly_hidden | close_call | plain

pub fn Miscount.reason(self, wood: Wood, gauge: Gauge, points: [Point]) -> Reason {
  circle = @circle_in(points)
  view = Panorama.new(wood, gauge, circle.station, 0)
  trunk = view.trunk(@tree) else panic("a tree that's in, or was counted, is wide enough to draw")
  is_doubtful = (trunk.width - gauge_slices).abs() <= 1
  likeliest_reason(circle.taped.has(@tree), view.visibility(trunk), is_doubtful)
}

table likeliest_reason(is_taped: Bool, visibility: Visibility, is_doubtful: Bool) -> Reason {
  true  | _              | _     => :misread_tape
  false | :hidden        | _     => :hidden
  false | :partly_hidden | _     => :partly_hidden
  false | :clear         | true  => :close_call
  false | :clear         | false => :plain
}
