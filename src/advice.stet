// What the review says about each cause of error.
import ./causes { Causes }
import ./confidence
import ./review { Review }
import ./stakes { Grid }
import ./wood { Cover, Wood }
import ./words { tenths }

pub fn on_margin(found: Causes, margin: Int) -> Text {
  verdict = if is_within_margin(found, margin) { "hold" } else { "miss" }
  "Your {confidence.title(margin)} {verdict} the true total."
}

fn is_within_margin(found: Causes, margin: Int) -> Bool {
  claim result == (found.estimate - margin <= found.truth <= found.estimate + margin)

  found.error().abs() <= margin
}

pub fn on_miscounts(found: Review) -> Text {
  if found.miscounts.is_empty() { return "None. You got every tree right." }
  missed = found.miscounts.count(miscount => miscount.fault is :missed)
  counts = "{missed} missed and {found.miscounts.size - missed} wrongly counted."
  if 2 * missed == found.miscounts.size { return "{counts} They only happened to cancel out." }
  "{counts} A faultless count gives {tenths(found.causes.faultless)}."
}

const praise = "Well spread. Each stand is within a point of its fair share."

pub fn on_choice(found: Review, wood: Wood) -> List<Text> {
  // She's never praised for a choice that cost her more than a tenth of the true total.
  claim if result.has(praise) { 10 * found.causes.choice().abs() <= found.causes.truth }

  if found.grid is some(grid) { return [on_stakes(found, grid)] }

  var notes = Cover.all.filter_map(cover => on_stand(found, wood, cover))
  at_edge = found.points.count(point => point.terrain.is_near_edge)
  if at_edge > 0 {
    notes.push("{points_are(at_edge)} near the edge, where counts run low.")
  }

  crowded = found.points.count(point => point.nearby_point is not none)
  if crowded > 0 {
    notes.push("{points_are(crowded)} so near another as to tell you little new.")
  }

  if found.points.size < Cover.all.size { notes.push("It takes more points to cover every stand.") }
  if notes.is_empty() { on_even_spread(found, wood) } else { notes }
}

fn on_stakes(found: Review, grid: Grid) -> Text {
  if stakes.are_all_taken(grid, found.points.size) { return "None. The grid chose your points." }
  "You have taken {found.points.size} of {grid.stakes} stakes."
}

// With few points, a spread that has none of those faults can still be far from the truth.
fn on_even_spread(found: Review, wood: Wood) -> List<Text> {
  claim result.has(praise) == (10 * found.causes.choice().abs() <= found.causes.truth)

  choice = found.causes.choice()
  if 10 * choice.abs() <= found.causes.truth { return [praise] }

  comparison = if choice > 0 { "richer" } else { "poorer" }
  var notes: List<Text> = ["Your points' ground is {comparison} than the wood as a whole."]
  for cover in Cover.all {
    if points_in(found, cover) == 0 { notes.push(stand_share(found, wood, cover)) }
  }

  notes
}

// Speaks up if a stand has a whole point more or less than its share of the ground calls for.
fn on_stand(found: Review, wood: Wood, cover: Cover) -> Text? {
  excess = 100 * points_in(found, cover) - wood.percent_of(cover) * found.points.size
  if excess.abs() < 100 { return none }
  stand_share(found, wood, cover)
}

fn stand_share(found: Review, wood: Wood, cover: Cover) -> Text {
  taken = points_in(found, cover)
  percent = wood.percent_of(cover)
  "{cover.title} is {percent}% of the wood, but has {taken} of your {found.points.size} points."
}

fn points_in(found: Review, cover: Cover) -> Size {
  found.points.count(point => point.terrain.cover == cover)
}

fn points_are(count: Size) -> Text { count.with_noun("point is", "points are") }

pub fn on_luck(found: Review) -> Text {
  // Luck within its range is ordinary. Beyond it, a staked cruise's is never put down to her.
  claim if found.causes.luck().abs() <= found.causes.luck_range {
    result.starts_with("Ordinary: ")
  } else {
    found.grid is none or result.ends_with(". That's rare luck, and none of your doing.")
  }

  luck = found.causes.luck()
  range = "±{tenths(found.causes.luck_range)}"
  if luck.abs() <= found.causes.luck_range {
    "Ordinary: {range} is normal here. Four times the points would halve that."
  } else if found.grid is not none {
    "Beyond the normal {range}. That's rare luck, and none of your doing."
  } else if luck > 0 {
    "Beyond the normal {range}. Rare luck, or were you drawn to big trunks?"
  } else {
    "Beyond the normal {range}. Rare luck, or were you drawn to openings?"
  }
}
