// The point that the student has started, and hasn't yet finished or dropped.
import ./gauge { Gauge }
import ./ground { Spot, Station }
import ./sweep { Sweep }
import ./tally { Point }
import ./wood { Wood }

// She's in the `current` circle. `earlier` has the finished ones, each just as she left it.
pub data PointInProgress { current: Sweep, earlier: List<Sweep> = [] }

// The number of the circle that she's in, counted from 1.
pub fn PointInProgress.circle_number(self) -> Size { @earlier.size + 1 }

// What she has counted in all of its circles.
pub fn PointInProgress.tally(self) -> Int {
  @earlier.sum(sweep => sweep.circle.counted.size) + @current.circle.counted.size
}

// Keeps the circle that she's in, and starts the next.
pub fn PointInProgress.go_on(edit self, take next: Sweep) {
  @earlier.push(replace(edit @current, next))
}

pub fn PointInProgress.can_go_back(self) -> Bool { not @earlier.is_empty() }

// Drops the circle that she's in, and reopens the one before it, if there is one.
pub fn PointInProgress.go_back(edit self) {
  if @earlier.pop() is some(previous) { @current = previous }
}

// A finished point keeps what she counted and taped in each circle.
pub fn PointInProgress.finished_at(self, spot: Spot) -> Point {
  claim result.spot == spot and result.circles.size == @sweeps().size
  claim every place, circle in result.circles { identical(circle, @sweeps()[place].circle) }

  Point { spot, circles: @earlier.map(sweep => sweep.circle) + [@current.circle] }
}

// Her circles so far, in order.
pub spec fn PointInProgress.sweeps(self) -> [Sweep] { @earlier + [@current] }

// Whether she's in a circle with no tally yet, and all those of `before` are kept as they were.
pub spec fn PointInProgress.has_gone_on_from(self, before: PointInProgress) -> Bool {
  identical(@earlier, before.sweeps()) and @current.circle.counted.is_empty()
}

// Whether she's in the last circle that `before` had finished, exactly as it was, with just the
// others before it.
pub spec fn PointInProgress.has_gone_back_from(self, before: PointInProgress) -> Bool {
  identical(@sweeps(), before.earlier)
}

// Whether her circles so far are at the first of these stations, in order.
pub spec fn PointInProgress.follows(self, route: [Station]) -> Bool {
  route.get(@earlier.size) == @current.circle.station
    and every place, sweep in @earlier { route.get(place) == sweep.circle.station }
}

// Whether each of her circles so far has a true view from its own station.
pub spec fn PointInProgress.is_true_to(self, wood: Wood, gauge: Gauge) -> Bool {
  @current.view.is_true_to(wood, gauge, @current.circle.station)
    and every sweep in @earlier { sweep.view.is_true_to(wood, gauge, sweep.circle.station) }
}
