// The program's state, and what the student can do to it. It knows nothing about the screen.
import ./gauge { Gauge }
import ./ground { Direction, Spot, Station }
import ./growth { Seed }
import ./mirages
import ./miscounts
import ./point_in_progress { PointInProgress }
import ./review { Review }
import ./stakes { Grid }
import ./sweep { Side, Sweep }
import ./tally { Point }
import ./wood { TreeId, Wood }

pub type Activity = walking | sweeping(PointInProgress) | reviewing(Review)

pub table Refusal | message: Str {
  no_room         | "A trunk is in the way. Move a pace."
  gauge_in_use    | "Every point of a cruise has to use the same gauge."
  grid_in_use     | "The stakes can't change once you've finished a point."
  no_stake        | "There's no stake here."
  stake_taken     | "You've taken this stake."
  no_points       | "There's nothing to review yet. Press Enter to take a point."
  no_circle       | "There's no circle to go back to."
  point_finished  | "There's no circle to go back to. A finished point can't be changed."
}

pub type Dialog = help | stakes_help | finish_early | drop_circle | drop_point | new_wood | quit
pub type Page = summary | trees | points

// Her place in a review, with the row that's selected in each list.
pub data Bookmark { page: Page = :summary, miscount: Size = 0, point: Size = 0 }

pub type App {
  pub readonly seed: Seed,
  pub readonly wood: Wood,
  pub readonly gauge: Gauge = :medium,
  // A free cruise has none.
  pub readonly grid: Grid? = none,
  pub readonly spot: Spot = Spot { column: ground.spot_columns / 2, row: ground.spot_rows / 2 },
  // The finished points.
  pub readonly points: List<Point> = [],
  pub readonly activity: Activity = :walking,
  // Why the last thing that she tried didn't happen.
  pub readonly refusal: Refusal? = none,
  pub bookmark: Bookmark = Bookmark {},
  pub dialog: Dialog? = none,
}
  // Only walking moves her.
  claim every method except [walk, visit] { @spot == old @spot }

  // Her tallies are judged in the wood, and by the gauge and grid, that they were made with.
  claim every method except [visit] {
    @seed == old @seed
      and @wood == old @wood
      and ((old @points).is_empty() or (@gauge == old @gauge and @grid == old @grid))
  }

  // The point in progress is taken where she stands, and then at each mirage in turn. She sees
  // through her own gauge in each circle, wherever she has stepped. In a staked cruise, it's at a
  // stake that she hasn't taken.
  claim if @activity is :sweeping(point) { point.follows(mirages.stations(@gauge, @grid, @spot)) }
  claim if @activity is :sweeping(point) { point.is_true_to(@wood, @gauge) }
  claim if @grid is not none and @activity is :sweeping(_) {
    stakes.untaken(@wood, @grid, @points).has(@spot)
  }

  // Only finishing a circle or going back takes her into another, or changes the earlier ones.
  claim every method except [finish_circle, ask_to_finish_circle, go_back, ask_to_go_back] {
    if old @activity is :sweeping(before) and @activity is :sweeping(after) {
      identical(after.earlier, before.earlier)
    }
  }

  // While she stays in a circle, only counting changes its tally, and only turning completes it.
  claim every method except [toggle_count] {
    if circle_stayed_in(old @activity, @activity) is some((before, after)) {
      identical(after.circle.counted, before.circle.counted)
    }
  }
  claim every method except [turn] {
    if circle_stayed_in(old @activity, @activity) is some((before, after)) {
      after.is_full_circle() == before.is_full_circle()
    }
  }

  // A finished point stays as it is until she leaves the wood. Only finishing a circle adds one,
  // and that's the point that was in progress.
  claim every method except [finish_circle, ask_to_finish_circle, visit] {
    identical(@points, old @points)
  }
  claim every method except [visit] {
    identical(@points, old @points)
      or (old @activity is :sweeping(point)
        and identical(@points, old @points + [point.finished_at(@spot)]))
  }

  // A finished point has all of its circles and no others, each once, however often she went back.
  // In a staked cruise it's at a stake, and no stake is taken twice.
  claim every point in @points {
    route = mirages.stations(@gauge, @grid, point.spot)
    point.circles.size == route.size
      and every place, circle in point.circles { route.get(place) == circle.station }
  }
  claim every point in @points { point.circles.all_distinct(circle => circle.station) }
  claim if @grid is some(grid) {
    @points.all_distinct(point => point.spot)
      and every point in @points { grid.lay_out(@wood).has(point.spot) }
  }

  // A review is never out of date.
  claim if @activity is :reviewing(found) {
    not @points.is_empty() and identical(found, Review.new(@wood, @gauge, @grid, @points))
  }

// If she stays in one circle from one activity to the next, this is that circle before and after.
spec fn circle_stayed_in(from: Activity, to: Activity) -> (Sweep, Sweep)? {
  :sweeping(before) = from else return none
  :sweeping(after) = to else return none
  if after.earlier.size == before.earlier.size { (before.current, after.current) } else { none }
}

pub fn App.new(seed: Seed, take wood: Wood) -> App { App { seed, wood } }

// Starts again in another wood, with the same gauge and grid.
pub fn App.visit(edit self, seed: Seed, take wood: Wood) {
  self = App { seed, wood, gauge: @gauge, grid: @grid }
}

pub fn App.change_gauge(edit self) {
  // Tallies are never judged by a gauge that they weren't made with.
  claim if not @points.is_empty() or @activity is not :walking { @gauge == old @gauge }

  if @points.is_empty() and @activity is :walking {
    @gauge = Gauge.all[(Int(@gauge) + 1) % Gauge.all.size]
  } else {
    @refusal = :gauge_in_use
  }
}

pub fn App.change_grid(edit self) {
  if @points.is_empty() and @activity is :walking {
    @refusal = none
    @grid = stakes.next_grid(@grid)
  } else {
    @refusal = :grid_in_use
  }
}

pub fn App.untaken_stakes(self) -> List<Spot> { stakes.untaken(@wood, @grid, @points) }

pub fn App.walk(edit self, direction: Direction, paces: Size) {
  proved require @activity is :walking

  @refusal = none
  for _ in 0..paces { @spot = @spot.neighbor(direction) else return }
}

// Why she can't take a point where she stands.
fn App.point_refusal(self) -> Refusal? {
  if @grid is none {
    return if @wood.is_open(@spot) { none } else { :no_room }
  }

  if @untaken_stakes().has(@spot) { return none }
  if @points.any(point => point.spot == @spot) { :stake_taken } else { :no_stake }
}

// Where the circles of a point at her spot are turned.
pub fn App.stations(self) -> List<Station> { mirages.stations(@gauge, @grid, @spot) }

pub fn App.start_point(edit self) {
  proved require @activity is :walking

  // Any stake that's left can be taken, from its own circle and an empty tally.
  claim if @untaken_stakes().has(@spot) {
    @activity is :sweeping(point)
      and point.earlier.is_empty()
      and point.current.circle.counted.is_empty()
  }

  @refusal = @point_refusal()
  if @refusal is none {
    @activity = :sweeping(PointInProgress { current: Sweep.new(@wood, @gauge, @spot.station()) })
  }
}

pub fn App.turn(edit self, side: Side) {
  @refusal = none
  if edit @activity is :sweeping(point) { point.current.turn(side) }
}

pub fn App.step_aside(edit self, side: Side) {
  @refusal = none
  if edit @activity is :sweeping(point) { point.current.step_aside(side, @wood, @gauge) }
}

pub fn App.toggle_count(edit self) {
  claim if old @activity is :sweeping(before) {
    @activity is :sweeping(after) and every id: TreeId {
      after.current.circle.counted.has(id)
        == (before.current.circle.counted.has(id) != (before.current.sighted == id))
    }
  }

  @refusal = none
  if edit @activity is :sweeping(point) { point.current.toggle_count() }
}

pub fn App.tape(edit self) {
  @refusal = none
  if edit @activity is :sweeping(point) { point.current.tape() }
}

pub fn App.ask_to_finish_circle(edit self) {
  // She either stays as she is, or goes on with this circle kept as she left it.
  claim if old @activity is :sweeping(before) and @activity is :sweeping(after) {
    identical(after, before) or after.has_gone_on_from(before)
  }

  if @has_turning_left() { @dialog = :finish_early } else { @finish_circle() }
}

pub fn App.has_turning_left(self) -> Bool {
  @activity is :sweeping(point) and not point.current.is_full_circle()
}

// Leads on to the next mirage, or after the last circle finishes the point.
pub fn App.finish_circle(edit self) {
  // The circle goes into her notes just as she left it, and the earlier ones don't change.
  claim if old @activity is :sweeping(before) {
    if before.sweeps().size < @stations().size {
      identical(@points, old @points)
        and @activity is :sweeping(after)
        and after.has_gone_on_from(before)
    } else {
      @activity is :walking and identical(@points, old @points + [before.finished_at(@spot)])
    }
  }

  route = @stations()
  if edit @activity is :sweeping(point) {
    @refusal = none
    if route.get(point.circle_number()) is some(next) {
      point.go_on(Sweep.new(@wood, @gauge, next))
    } else {
      @points.push(point.finished_at(@spot))
      @activity = :walking
    }
  }
}

pub fn App.ask_to_drop_point(edit self) {
  if @activity is :sweeping(point) and point.tally() > 0 {
    @dialog = :drop_point
  } else {
    @walk_on()
  }
}

pub fn App.ask_to_go_back(edit self) {
  // She goes back at once if that loses no tally, and otherwise stays as she is.
  claim if old @activity is :sweeping(before)
      and not before.earlier.is_empty()
      and before.current.circle.counted.is_empty() {
    @activity is :sweeping(after) and after.has_gone_back_from(before)
  } else {
    identical(@activity, old @activity)
  }

  if @would_drop_a_tally() { @dialog = :drop_circle } else { @go_back() }
}

// Whether going back would cost her any trees that she has counted.
pub fn App.would_drop_a_tally(self) -> Bool {
  claim result
    == (@activity is :sweeping(here)
      and here.earlier.size > 0
      and here.current.circle.counted.size > 0)

  :sweeping(point) = @activity else return false
  point.can_go_back() and not point.current.circle.counted.is_empty()
}

// She goes back only within the point in progress, since a finished one mustn't change (rule 8).
pub fn App.go_back(edit self) {
  claim if old @activity is :sweeping(before) and not before.earlier.is_empty() {
    @activity is :sweeping(after) and after.has_gone_back_from(before)
  } else {
    identical(@activity, old @activity)
  }

  if edit @activity is :sweeping(point) and point.can_go_back() {
    point.go_back()
  } else {
    @refusal = if @points.is_empty() { :no_circle } else { :point_finished }
  }
}

pub fn App.start_review(edit self) {
  claim @points.is_empty()
    or (@activity is :reviewing(found)
      and found.miscounts == miscounts.find(@wood, @gauge, @points))

  if @points.is_empty() {
    @refusal = :no_points
  } else {
    @refusal = none
    @bookmark = Bookmark {}
    @activity = :reviewing(Review.new(@wood, @gauge, @grid, @points))
  }
}

// Goes back to walking, and drops any point that's in progress.
pub fn App.walk_on(edit self) {
  @refusal = none
  @activity = :walking
}

pub fn App.has_work_to_lose(self) -> Bool {
  // Nothing is saved, so a finished point is work to lose, whatever she's doing.
  claim @points.is_empty() or result

  match @activity {
    :walking => not @points.is_empty()
    :sweeping(_) | :reviewing(_) => true
  }
}
