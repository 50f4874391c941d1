// The program's state, and what the student can do to it. It knows nothing about the screen.
import ./gauge { Gauge }
import ./ground { Direction, Spot, Station }
import ./growth { Seed }
import ./mirages
import ./miscounts
import ./review { Review }
import ./stakes { Grid }
import ./sweep { Side, Sweep }
import ./tally { Point }
import ./wood { TreeId, Wood }

// While she turns a circle, `earlier` has those of the same point that she has finished, each just
// as she left it.
pub type Activity = walking | sweeping(Sweep, earlier: List<Sweep>) | reviewing(Review)

pub table Refusal | message: Str {
  no_room         | "A trunk is in the way. Move a pace."
  gauge_in_use    | "Every point of a cruise has to use the same gauge."
  grid_in_use     | "The stakes can't change once you've finished a point."
  no_stake        | "There's no stake here."
  stake_taken     | "You've taken this stake."
  no_points       | "There's nothing to review yet. Press Enter to take a point."
  no_circle       | "There's no circle to go back to."
  point_finished  | "There's no circle to go back to. A finished point can't be changed."
}

pub type Dialog = help | stakes_help | finish_early | drop_circle | drop_point | new_wood | quit
pub type Page = summary | trees | points

// Her place in a review, with the row that's selected in each list.
pub data Bookmark { page: Page = :summary, miscount: Size = 0, point: Size = 0 }

pub type App {
  pub readonly seed: Seed,
  pub readonly wood: Wood,
  pub readonly gauge: Gauge = :medium,
  // A free cruise has none.
  pub readonly grid: Grid? = none,
  pub readonly spot: Spot = Spot { column: ground.spot_columns / 2, row: ground.spot_rows / 2 },
  // The finished points.
  pub readonly points: List<Point> = [],
  pub readonly activity: Activity = :walking,
  // Why the last thing that she tried didn't happen.
  pub readonly refusal: Refusal? = none,
  pub bookmark: Bookmark = Bookmark {},
  pub dialog: Dialog? = none,
}
  // A finished point stays as it is until she leaves the wood, and only finishing adds one.
  claim every method except [finish_circle, ask_to_finish_circle, visit] {
    identical(@points, old @points)
  }
  claim every method except [visit] {
    identical(@points, old @points)
      or (old @activity is :sweeping(current, earlier)
        and identical(@points, old @points + [point_of(@spot, earlier + [current])]))
  }
  // Her tallies are judged in the wood, and by the gauge and grid, that they were made with.
  claim every method except [visit] {
    @seed == old @seed
      and @wood == old @wood
      and ((old @points).is_empty() or (@gauge == old @gauge and @grid == old @grid))
  }
  // While she stays in a circle, only counting changes her tally, and nothing changes the circles
  // before it.
  claim every method except [
    start_point,
    toggle_count,
    finish_circle,
    ask_to_finish_circle,
    go_back,
    ask_to_go_back,
  ] {
    if old @activity is :sweeping(before, _) and @activity is :sweeping(current, _) {
      identical(current.circle.counted, before.circle.counted)
    }
  }
  claim every method except [
    start_point,
    finish_circle,
    ask_to_finish_circle,
    go_back,
    ask_to_go_back,
  ] {
    if old @activity is :sweeping(_, before) and @activity is :sweeping(_, earlier) {
      identical(earlier, before)
    }
  }
  // Nor does anything but turning complete it.
  claim every method except [
    start_point,
    turn,
    finish_circle,
    ask_to_finish_circle,
    go_back,
    ask_to_go_back,
  ] {
    if old @activity is :sweeping(before, _) and @activity is :sweeping(current, _) {
      current.is_full_circle() == before.is_full_circle()
    }
  }
  // A point is taken where she stands, and then at each mirage in turn. Only walking moves her.
  claim if @activity is :sweeping(current, earlier) {
    route = mirages.stations(@gauge, @grid, @spot)
    route.get(earlier.size) == current.circle.station
      and every turn, finished in earlier { route.get(turn) == finished.circle.station }
  }
  claim every method except [walk, visit] { @spot == old @spot }
  // A finished point has all of its circles, and no others.
  claim every point in @points {
    route = mirages.stations(@gauge, @grid, point.spot)
    point.circles.size == route.size
      and every turn, circle in point.circles { route.get(turn) == circle.station }
  }
  // However often she has gone back, no circle is in a point twice.
  claim every point in @points { point.circles.all_distinct(circle => circle.station) }
  // In a staked cruise, every point is at a stake, and no stake is taken twice.
  claim if @grid is some(grid) {
    @points.all_distinct(point => point.spot)
      and every point in @points { grid.lay_out(@wood).has(point.spot) }
  }
  claim if @grid is not none and @activity is :sweeping(..) {
    stakes.untaken(@wood, @grid, @points).has(@spot)
  }
  // In a circle she sees from its station through her own gauge, wherever she has stepped, and so
  // she will in any that she goes back to.
  claim if @activity is :sweeping(current, _) {
    current.view.is_true_to(@wood, @gauge, current.circle.station)
  }
  claim if @activity is :sweeping(_, earlier) {
    every finished in earlier {
      finished.view.is_true_to(@wood, @gauge, finished.circle.station)
    }
  }
  // A review is never out of date.
  claim if @activity is :reviewing(found) {
    not @points.is_empty() and identical(found, Review.new(@wood, @gauge, @grid, @points))
  }

// A finished point keeps what she counted and taped in each circle.
fn point_of(spot: Spot, sweeps: [Sweep]) -> Point {
  claim result.spot == spot and result.circles.size == sweeps.size
  claim every turn, circle in result.circles { identical(circle, sweeps[turn].circle) }

  Point { spot, circles: sweeps.map(finished => finished.circle) }
}

pub fn App.new(seed: Seed, take wood: Wood) -> App { App { seed, wood } }

// Starts again in another wood, with the same gauge and grid.
pub fn App.visit(edit self, seed: Seed, take wood: Wood) {
  self = App { seed, wood, gauge: @gauge, grid: @grid }
}

pub fn App.change_gauge(edit self) {
  // Tallies are never judged by a gauge that they weren't made with.
  claim if not @points.is_empty() or @activity is not :walking { @gauge == old @gauge }

  if @points.is_empty() and @activity is :walking {
    @gauge = Gauge.all[(Int(@gauge) + 1) % Gauge.all.size]
  } else {
    @refusal = :gauge_in_use
  }
}

pub fn App.change_grid(edit self) {
  if @points.is_empty() and @activity is :walking {
    @refusal = none
    @grid = stakes.next_grid(@grid)
  } else {
    @refusal = :grid_in_use
  }
}

pub fn App.untaken_stakes(self) -> List<Spot> { stakes.untaken(@wood, @grid, @points) }

pub fn App.walk(edit self, direction: Direction, paces: Size) {
  proved require @activity is :walking

  @refusal = none
  for _ in 0..paces { @spot = @spot.neighbor(direction) else return }
}

// Why she can't take a point where she stands.
fn App.point_refusal(self) -> Refusal? {
  if @grid is none {
    return if @wood.is_open(@spot) { none } else { :no_room }
  }

  if @untaken_stakes().has(@spot) { return none }
  if @points.any(point => point.spot == @spot) { :stake_taken } else { :no_stake }
}

// Where the circles of a point at her spot are turned.
pub fn App.stations(self) -> List<Station> { mirages.stations(@gauge, @grid, @spot) }

pub fn App.start_point(edit self) {
  // Any stake that's left can be taken, from its own circle and an empty tally.
  claim if @untaken_stakes().has(@spot) {
    @activity is :sweeping(current, earlier)
      and earlier.is_empty()
      and current.circle.counted.is_empty()
  }

  @refusal = @point_refusal()
  if @refusal is none {
    @activity = :sweeping(Sweep.new(@wood, @gauge, @spot.station()), [])
  }
}

pub fn App.turn(edit self, side: Side) {
  @refusal = none
  if edit @activity is :sweeping(current, _) { current.turn(side) }
}

pub fn App.step_aside(edit self, side: Side) {
  @refusal = none
  if edit @activity is :sweeping(current, _) { current.step_aside(side, @wood, @gauge) }
}

pub fn App.toggle_count(edit self) {
  claim if old @activity is :sweeping(before, _) {
    @activity is :sweeping(current, _) and every id: TreeId {
      current.circle.counted.has(id) == (before.circle.counted.has(id) != (before.sighted == id))
    }
  }

  @refusal = none
  if edit @activity is :sweeping(current, _) { current.toggle_count() }
}

pub fn App.tape(edit self) {
  @refusal = none
  if edit @activity is :sweeping(current, _) { current.tape() }
}

pub fn App.ask_to_finish_circle(edit self) {
  // She either stays as she is, or goes on with this circle kept as she left it.
  claim if old @activity is :sweeping(current, earlier) and @activity is :sweeping(next, finished) {
    identical(@activity, old @activity)
      or (identical(finished, earlier + [current]) and next.circle.counted.is_empty())
  }

  if @has_turning_left() { @dialog = :finish_early } else { @finish_circle() }
}

pub fn App.has_turning_left(self) -> Bool {
  @activity is :sweeping(current, _) and not current.is_full_circle()
}

pub fn App.ask_to_drop_point(edit self) {
  if @tally_in_hand() > 0 { @dialog = :drop_point } else { @walk_on() }
}

// What she has counted in all the circles of the point that's in progress.
pub fn App.tally_in_hand(self) -> Int {
  :sweeping(current, earlier) = @activity else return 0
  earlier.sum(finished => finished.circle.counted.size) + current.circle.counted.size
}

// Leads on to the next mirage, or after the last circle finishes the point.
pub fn App.finish_circle(edit self) {
  // The circle goes into her notes just as she left it, and the earlier ones don't change.
  claim if old @activity is :sweeping(current, earlier) {
    sweeps = earlier + [current]
    if sweeps.size < @stations().size {
      identical(@points, old @points)
        and @activity is :sweeping(next, finished)
        and identical(finished, sweeps)
        and next.circle.counted.is_empty()
    } else {
      @activity is :walking and identical(@points, old @points + [point_of(@spot, sweeps)])
    }
  }

  if @activity is not :sweeping(..) { return }
  @refusal = none
  :sweeping(current, earlier) = replace(edit @activity, :walking) else panic("she's in a circle")
  sweeps = earlier + [current]
  if @stations().get(sweeps.size) is some(station) {
    @activity = :sweeping(Sweep.new(@wood, @gauge, station), sweeps)
  } else {
    @points.push(point_of(@spot, sweeps))
  }
}

pub fn App.ask_to_go_back(edit self) {
  // She goes back at once if that loses no tally, and otherwise stays as she is.
  claim if old @activity is :sweeping(current, earlier)
      and not earlier.is_empty()
      and current.circle.counted.is_empty() {
    @is_back_in_last_of(earlier)
  } else {
    identical(@activity, old @activity)
  }

  if @would_drop_a_tally() { @dialog = :drop_circle } else { @go_back() }
}

// Whether going back would cost her any trees that she has counted.
pub fn App.would_drop_a_tally(self) -> Bool {
  claim result
    == (@activity is :sweeping(here, before) and before.size > 0 and here.circle.counted.size > 0)

  :sweeping(current, earlier) = @activity else return false
  not earlier.is_empty() and not current.circle.counted.is_empty()
}

// Drops the circle that she's in, and reopens the one before it. She never goes back into a
// finished point, since that mustn't change (rule 8).
pub fn App.go_back(edit self) {
  claim if old @activity is :sweeping(_, earlier) and not earlier.is_empty() {
    @is_back_in_last_of(earlier)
  } else {
    identical(@activity, old @activity)
  }

  if edit @activity is :sweeping(current, earlier) and earlier.pop() is some(previous) {
    current = previous
  } else {
    @refusal = if @points.is_empty() { :no_circle } else { :point_finished }
  }
}

// Whether she's in the last of these circles, exactly as it was, with just the others before it.
spec fn App.is_back_in_last_of(self, sweeps: [Sweep]) -> Bool {
  @activity is :sweeping(current, earlier) and identical(earlier + [current], sweeps)
}

pub fn App.start_review(edit self) {
  claim @points.is_empty()
    or (@activity is :reviewing(found)
      and found.miscounts == miscounts.find(@wood, @gauge, @points))

  if @points.is_empty() {
    @refusal = :no_points
  } else {
    @refusal = none
    @bookmark = Bookmark {}
    @activity = :reviewing(Review.new(@wood, @gauge, @grid, @points))
  }
}

// Goes back to walking, and drops any point that's in progress.
pub fn App.walk_on(edit self) {
  @refusal = none
  @activity = :walking
}

pub fn App.has_work_to_lose(self) -> Bool {
  // Nothing is saved, so a finished point is work to lose, whatever she's doing.
  claim @points.is_empty() or result

  match @activity {
    :walking => not @points.is_empty()
    :sweeping(..) | :reviewing(_) => true
  }
}
