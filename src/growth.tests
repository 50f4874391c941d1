test "a seed always grows the same wood, and another seed a different one" {
  expect grow(7) == grow(7)
  expect grow(7).trees != grow(8).trees
}

test "any seed grows a believable wood" (seed: Seed) {
  grown = grow(seed)
  expect 300 <= grown.trees.size <= 1500
  expect 500 <= grown.true_area() <= 2500
  expect Cover.all.all(cover => grown.covers.has(cover))
}

test "no two trunks touch" {
  trees = grow(each(1..=3)).trees
  for id, tree in trees {
    expect trees[..id].all(other => {
      576 * tree.position.squared_distance(other.position) > (tree.diameter + other.diameter).pow(2)
    })
  }
}

test "anchors fall evenly over the wood" {
  set_time_limit(120s)
  var in_block = List.filled(6, 0)
  for seed in 0..300 {
    anchor = grow(seed).anchor
    in_block[anchor.row / 22 * 2 + anchor.column / 55] += 1
  }

  // Each should get 50, give or take three standard deviations.
  expect in_block.all(count => 31 <= count <= 69)
}
