part of sweep

// Rule 7. Whatever she has done at a station so far, she can get any tree that belongs into her
// tally by stepping right aside and turning. The program never calls this. It's here to be proved.
pub fn can_count(take current: Sweep, wood: Wood, gauge: Gauge, id: TreeId) -> Bool {
  require id < wood.trees.size, wood.trees[id].is_in(gauge, current.circle.station)
  proved require current.view.is_true_to(wood, gauge, current.circle.station)
  claim result

  spec station = current.circle.station
  for steps in 0..2 * max_steps_aside {
    invariant current.stance >= steps - max_steps_aside

    // Stepping aside keeps her at the station, with a true view from it.
    invariant current.circle.station == station and current.view.is_true_to(wood, gauge, station)

    current.step_aside(:right, wood, gauge)
  }

  // At her last step, the tree is one of the gauge's stops even if it's hidden.
  prove any trunk in current.view.trunks { trunk.id == id and current.stops_at(trunk) }
  spec ring = current.stops()
  spec goal = ring.find_where(trunk => trunk.id == id) else 0

  current.turn(:right)
  spec var at = ring.find_where(trunk => trunk.id == current.sighted) else 0
  for turns in 0..current.view.trunks.size {
    invariant current.stops() == ring
    invariant at < ring.size and current.sighted == ring[at].id

    // The turns that she has made, and those still to go, come to less than a whole circle.
    invariant turns + goal - at + (if goal < at { ring.size } else { 0 }) < ring.size

    if current.sighted == id {
      if not current.circle.counted.has(id) { current.toggle_count() }
      return current.circle.counted.has(id)
    }

    current.turn(:right)
    spec at = if at + 1 == ring.size { 0 } else { at + 1 }
  }

  false
}
