part of sweep

// Rule 7. Whatever she has done at a point so far, she can get any tree that belongs into her tally
// by stepping right aside and turning. The program never calls this. It's here to be proved.
pub fn can_count(take current: Sweep, wood: Wood, gauge: Gauge, id: TreeId) -> Bool {
  require id < wood.trees.size, wood.trees[id].is_in(gauge, current.point.spot)
  proved require current.view.is_true_to(wood, gauge, current.point.spot)
  claim result

  spec spot = current.point.spot
  for steps in 0..2 * max_steps_aside {
    invariant current.stance >= steps - max_steps_aside
    invariant current.point.spot == spot and current.view.is_true_to(wood, gauge, spot)

    current.step_aside(:right, wood, gauge)
  }

  // At her last step, the tree is one of the gauge's stops even if it's hidden.
  spec circle = current.stops()
  prove any trunk in current.view.trunks { trunk.id == id and current.stops_at(trunk) }
  spec goal = circle.find_where(trunk => trunk.id == id) else 0

  current.turn(:right)
  spec var at = circle.find_where(trunk => trunk.id == current.sighted) else 0
  for turns in 0..current.view.trunks.size {
    invariant current.stops() == circle
    invariant at < circle.size and current.sighted == circle[at].id

    // The turns that she has made, and those still to go, come to less than a whole circle.
    invariant turns + goal - at + (if goal < at { circle.size } else { 0 }) < circle.size

    if current.sighted == id {
      if not current.point.counted.has(id) { current.toggle_count() }
      return current.point.counted.has(id)
    }

    current.turn(:right)
    spec at = if at + 1 == circle.size { 0 } else { at + 1 }
  }

  false
}
