import ./fixtures { middle, oak, wood_of }
import ./growth { Seed }
import ./plain

fn in_wood_7(grid: Grid, column: ground.Column, row: ground.Row) -> List<Text> {
  wood = Wood { ..growth.grow(7), anchor: Spot { column, row } }
  grid.lay_out(wood).map(stake => "{stake.column},{stake.row}")
}

test "the grid passes through the anchor" {
  expect in_wood_7(:coarse, 1, 1) == ["1,1", "56,1", "1,23", "56,23", "1,45", "56,45"]
}

test "a stake with a trunk in its way moves, and the others stay" {
  expect in_wood_7(:coarse, 56, 9) == ["1,9", "56,8", "1,31", "56,31", "1,53", "56,53"]
}

test "a stake moves to the nearest open spot, north before west" {
  // The paces east and south of the middle, in the order that they're chosen.
  choices = [(0, 0), (0, -1), (-1, 0), (1, 0), (0, 1), (-1, -1), (1, -1), (-1, 1), (1, 1), (0, -2)]
  var wood = wood_of([])
  for (east, south) in choices {
    expect nearest_open(wood, middle) == Spot { column: 55 + east, row: 33 + south }
    wood.trees.push(oak(60 * east, -60 * south, 100))
  }
}

test "a stake in a corner moves along the edge, and not out of the wood" {
  wood = wood_of([oak(-55 * 60, 33 * 60, 100)])
  expect nearest_open(wood, Spot { column: 0, row: 0 }) == Spot { column: 1, row: 0 }
}

test "the stakes agree with plain working" (seed: Seed, anchor: Spot, grid: Grid) {
  var wood = Wood { ..growth.grow(seed), anchor }
  expect grid.lay_out(wood) == plain.stakes(wood, grid)

  // A stake is seldom blocked by chance.
  by_trunks = wood.trees.map(tree => tree.position.spot())
  wood.anchor = by_trunks.first_where(spot => not wood.is_open(spot)) else panic("one is blocked")
  expect grid.lay_out(wood) == plain.stakes(wood, grid)
}
