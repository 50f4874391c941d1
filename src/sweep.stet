// A circle in progress: the student turns on the spot, and decides about each trunk.
part proofs/sweep

import ./gauge { Gauge }
import ./ground { Station }
import ./panorama { Panorama, Stance, Trunk, max_steps_aside }
import ./tally { Circle }
import ./wood { TreeId, Wood }

pub table Side | sign: Int {
  left         | -1
  right        | 1
}

pub type Sweep {
  pub readonly circle: Circle,
  pub readonly stance: Stance = 0,
  pub readonly view: Panorama,
  // The tree in the gauge. It's none only if there has been nothing to turn to.
  pub readonly sighted: TreeId? = none,
  // Every tree that has been in the gauge.
  pub readonly visited: Set<TreeId> = Set(),
  // The trees that can be sighted without stepping aside.
  in_plain_sight: List<TreeId>,
  // Whether she has turned to a trunk herself.
  has_turned: Bool = false,
}
  claim if @has_turned { @sighted is not none }
  claim every method {
    if (old self).is_aimed() { @is_aimed() }
  }
  // Only turning completes a circle.
  claim every method except [turn] { @is_full_circle() == (old self).is_full_circle() }

// Whether a trunk is in the gauge, or else she's rightly told that there's none to turn to.
spec fn Sweep.is_aimed(self) -> Bool { @sighted is not none or @stops().is_empty() }

pub fn Sweep.new(wood: Wood, gauge: Gauge, station: Station) -> Sweep {
  claim result.is_aimed()
  claim result.circle.station == station and result.circle.counted.is_empty()

  // She has to turn if there's any trunk to turn to.
  claim result.is_full_circle() == Panorama.new(wood, gauge, station, 0).targets().is_empty()

  view = Panorama.new(wood, gauge, station, 0)
  in_plain_sight = view.targets().map(trunk => trunk.id)
  var sweep = Sweep { circle: Circle { station }, view, in_plain_sight }
  sweep.aim_if_empty()
  sweep
}

// An empty gauge goes by itself to the first stop clockwise from north. That's no turn of hers.
fn Sweep.aim_if_empty(edit self) {
  claim @is_aimed()
  claim identical(@circle, old @circle)

  if @sighted is not none { return }
  first = @view.trunks.first_where(trunk => @stops_at(trunk)) else return
  @sighted = first.id
  @visited.add(first.id)
}

pub fn Sweep.sighted_trunk(self) -> Trunk? { @view.trunk(try @sighted) }

// Whether the gauge stops at this trunk as she turns.
fn Sweep.stops_at(self, trunk: Trunk) -> Bool {
  // A rare tree is hidden from every stance. So at her last step, nothing wide is passed over.
  if @stance.abs() == max_steps_aside and trunk.is_worth_sighting() { return true }

  // A step aside may hide a trunk that she has sighted, or that's in sight from the point. She
  // still stops there, or she could turn for ever and not complete the circle.
  @visited.has(trunk.id) or @in_plain_sight.has(trunk.id) or @view.is_target(trunk)
}

spec fn Sweep.stops(self) -> [Trunk] {
  claim result.all_distinct(trunk => trunk.id)

  @view.trunks.filter(trunk => @stops_at(trunk))
}

// Turns to the next trunk.
pub fn Sweep.turn(edit self, side: Side) {
  claim identical(@circle, old @circle)

  // She moves one place round a ring of stops that turning doesn't change.
  spec ring = (old self).stops()
  claim @stops() == ring
  claim ring.is_empty() or any trunk in ring { @sighted == trunk.id }
  claim every from, trunk in ring {
    if old @sighted == trunk.id { @sighted == ring[(from + side.sign).floor_mod(ring.size)].id }
  }

  stops = @view.trunks.filter(trunk => @stops_at(trunk))
  if stops.is_empty() { return }
  place = match stops.find_where(trunk => trunk.id == @sighted) {
    some(current) => (current + side.sign).floor_mod(stops.size)
    none => 0
  }

  @has_turned = true
  @sighted = stops[place].id
  @visited.add(stops[place].id)
  proof filter_same(@view.trunks, trunk => @stops_at(trunk), trunk => (old self).stops_at(trunk))
}

pub fn Sweep.step_aside(edit self, side: Side, wood: Wood, gauge: Gauge) {
  claim identical(@circle, old @circle)

  @stance = Stance.of(@stance + side.sign) else return
  @view = Panorama.new(wood, gauge, @circle.station, @stance)
  @aim_if_empty()
}

// Counts the tree in the gauge, or takes it back out. That's her decision, right or wrong.
pub fn Sweep.toggle_count(edit self) {
  claim every id: TreeId {
    @circle.counted.has(id) == (old @circle.counted.has(id) != (@sighted == id))
  }

  id = @sighted else return
  if @circle.counted.has(id) {
    _ = @circle.counted.swap_remove(id)
  } else {
    @circle.counted.add(id)
  }
}

// Measures the tree in the gauge. Whether to count it is still up to her.
pub fn Sweep.tape(edit self) {
  claim identical(@circle.counted, old @circle.counted)

  if @sighted is some(id) { @circle.taped.add(id) }
}

// Whether she has turned, and sighted every trunk that can be seen without stepping aside. With no
// such trunk, she needn't turn.
pub fn Sweep.is_full_circle(self) -> Bool {
  @in_plain_sight.is_empty() or (@has_turned and @in_plain_sight.all(id => @visited.has(id)))
}
