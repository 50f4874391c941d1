import ./fixtures { middle, point_at, small_wood, wood_of }
import ./ground { Spot }

// The western half is old pine, and the rest is oak.
fn choice_notes(spots: [(ground.Column, ground.Row)]) -> List<Text> {
  var wood = wood_of([])
  for spot in ground.all_spots() {
    if spot.column < 55 { wood.covers[spot.index()] = :old_pine }
  }

  points = spots.map(((column, row)) => point_at(Spot { column, row }))
  on_choice(Review.new(wood, :medium, none, points), wood)
}

fn miscount_note(counted: [Size]) -> Text {
  on_miscounts(Review.new(small_wood, :medium, none, [point_at(middle, counted)]))
}

test miscount_note {
  [0, 1, 3] => "None. You got every tree right."
  [0, 3]    => "1 missed and 0 wrongly counted. A faultless count gives 60.0."
  [0, 2, 3] => "1 missed and 1 wrongly counted. They only happened to cancel out."
}

test "well spread points are praised, but only if there are enough" {
  expect choice_notes([(20, 20), (20, 40), (80, 20), (80, 40)])
    == ["Well spread. Each stand is within a point of its fair share."]
  expect choice_notes([(20, 20), (80, 20)]) == ["It takes more points to cover every stand."]
}

test "a stand isn't named for less than a whole point too many or too few" {
  // A hundredth of the ground is old pine, so one point there is 0.96 more than its share of four.
  var wood = wood_of([])
  for column in 0..73 { wood.covers[Spot { column, row: 20 }.index()] = :old_pine }
  points = [20, 30, 40, 50].map(row => point_at(Spot { column: 20, row }))
  expect on_choice(Review.new(wood, :medium, none, points), wood)[0].starts_with("Well spread")
}

// The notes on four points that are well apart in a wood that's all oak, whose true total is 100.0.
fn notes_at_cost(choice: Int) -> List<Text> {
  wood = wood_of([])
  points = [20, 30, 40, 50].map(row => point_at(Spot { column: 20, row }))
  var found = Review.new(wood, :medium, none, points)
  found.causes = Causes { ..found.causes, truth: 1000, expected: 1000 + choice }
  on_choice(found, wood)
}

test "praise stops once choice of points is over a tenth of the true total" {
  expect notes_at_cost(each(100, -100))
    == ["Well spread. Each stand is within a point of its fair share."]
  expect notes_at_cost(101)[0] == "Your points' ground is richer than the wood as a whole."
  expect notes_at_cost(-101)[0] == "Your points' ground is poorer than the wood as a whole."
}

test "each way of choosing badly is named" {
  expect choice_notes([(2, 20), (20, 40), (22, 42), (80, 40)]) == [
    "Old pine is 50% of the wood, but has 3 of your 4 points.",
    "Oak wood is 50% of the wood, but has 1 of your 4 points.",
    "1 point is near the edge, where counts run low.",
    "1 point is so near another as to tell you little new.",
  ]
}

// The note on this much luck after so many points, where ±20.0 is normal.
fn luck_note(luck: Int, grid: Grid?, taken: Size) -> Text {
  var found = Review.new(wood_of([]), :medium, grid, List.filled(taken, point_at(middle)))
  found.causes = Causes {
    truth: 900,
    expected: 1000,
    faultless: 1000 + luck,
    estimate: 1000,
    luck_range: 200,
  }

  on_luck(found)
}

test "luck is ordinary only within its range" {
  expect luck_note(each(-200, 200), none, 1).starts_with("Ordinary: ±20.0")
  expect luck_note(201, none, 1).contains("big trunks")
  expect luck_note(-201, none, 1).contains("openings")
}

test "however many stakes she has taken, rare luck isn't put down to where she went" {
  grid = each(Grid.all)
  luck = each(-201, 201)
  for taken in 1..=grid.stakes {
    expect luck_note(luck, grid, taken)
      == "Beyond the normal ±20.0. That's rare luck, and none of your doing."
  }
}

test "limits hold the true total up to a tie, on either side" {
  for (estimate, verdict) in [(799, "miss"), (800, "hold"), (1200, "hold"), (1201, "miss")] {
    found = Causes { truth: 1000, expected: 1000, faultless: 1000, estimate, luck_range: 0 }
    expect on_margin(found, 200) == "Your 95% limits ±20.0 {verdict} the true total."
  }
}
