import ./fixtures { middle, oak, point_at, small_wood, wood_of }

fn counting(ids: [TreeId]) -> Point { point_at(middle, ids) }

fn reasons(wood: Wood, point: Point) -> List<Reason> {
  find(wood, :medium, [point]).map(miscount => miscount.reason(wood, :medium, [point]))
}

test "a faultless tally has no miscounts" {
  expect find(small_wood, :medium, [counting([3, 1, 0])]).is_empty()
}

test "miscounts that cancel out are both listed, under their own point" {
  expect find(small_wood, :medium, [counting([0, 1, 3]), counting([0, 2, 3])]) == [
    Miscount { point: 1, circle: 0, tree: 1, fault: :missed },
    Miscount { point: 1, circle: 0, tree: 2, fault: :wrongly_counted },
  ]
}

test "each miscount is listed once" (choices: [Bool; 5]) {
  counted = [0, 1, 2, 3, 4].filter(id => choices[id]).map(id => TreeId(id))
  wrong = [0, 1, 2, 3, 4].filter(id => choices[id] != [0, 1, 3].has(id))
  expect find(small_wood, :medium, [counting(counted)]).map(miscount => Int(miscount.tree)) == wrong
}

test "each miscount gets its likeliest reason" {
  expect reasons(small_wood, counting([2, 4]))
    == [:plain, :hidden, :close_call, :close_call, :plain]
  expect reasons(small_wood, point_at(middle, [0, 1], taped: [3])) == [:misread_tape]
  expect reasons(wood_of([oak(0, 150, 240), oak(20, 300, 200)]), counting([0])) == [:partly_hidden]
}
