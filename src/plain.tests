// The forestry worked the slow way, from README.md and NOTES.md. It calls none of the program's
// functions, so that a slip in one of them can't be here too.
import math { pi }
import ./gauge { Gauge }
import ./ground { Spot, Station }
import ./stakes { Grid }
import ./tally { Point }
import ./wood { Cover, Tree, Wood }

pub table factor(gauge: Gauge) -> Int {
  :narrow => 10
  :medium => 20
  :wide   => 40
}

pub fn over(spot: Spot) -> Station { Station { column: spot.column, row: spot.row } }

// In tenths of a foot, squared.
fn squared_distance(tree: Tree, station: Station) -> Int {
  across = tree.position.east - (60 * station.column + 30)
  along = tree.position.south - (60 * station.row + 30)
  across * across + along * along
}

pub fn feet_away(tree: Tree, station: Station) -> F64 {
  F64(squared_distance(tree, station)).sqrt() / 10.0
}

pub fn inches(tree: Tree) -> F64 { F64(tree.diameter) / 10.0 }

pub fn limit_feet(gauge: Gauge, diameter_inches: F64) -> F64 {
  2.75 * diameter_inches * (10.0 / F64(factor(gauge))).sqrt()
}

// This compares `feet_away` with `limit_feet`, in whole numbers, so that a tie is exact.
pub fn belongs(tree: Tree, gauge: Gauge, station: Station) -> Bool {
  1000 * factor(gauge) * squared_distance(tree, station)
    <= 275 * 275 * tree.diameter * tree.diameter
}

pub fn belonging(wood: Wood, gauge: Gauge, grid: Grid?, spot: Spot) -> Int {
  stations_of(gauge, grid, spot)
    .sum(station => wood.trees.count(tree => belongs(tree, gauge, station)))
}

pub fn cover(wood: Wood, spot: Spot) -> Cover { wood.covers[110 * spot.row + spot.column] }

// An 18-inch tree's limit, as NOTES.md gives it.
table reach_feet(gauge: Gauge) -> F64 {
  :narrow => 49.5
  :medium => 35.0
  :wide   => 24.7
}

pub fn is_near_edge(gauge: Gauge, spot: Spot) -> Bool {
  paces = min(min(spot.column, 109 - spot.column), min(spot.row, 65 - spot.row))
  F64(6 * paces + 3) < reach_feet(gauge)
}

fn feet_apart(one: Spot, other: Spot) -> F64 {
  6.0 * F64(one.column - other.column).hypot(F64(one.row - other.row))
}

pub fn are_crowded(gauge: Gauge, one: Spot, other: Spot) -> Bool {
  feet_apart(one, other) < reach_feet(gauge)
}

// In paces, east by south.
table spacing(grid: Grid) -> (Int, Int) {
  :coarse   => (55, 22)
  :middling => (22, 33)
  :fine     => (22, 22)
}

fn has_room(wood: Wood, spot: Spot) -> Bool {
  wood.trees.all(tree => feet_away(tree, over(spot)) > inches(tree) / 24.0 + 0.5 + 1e-9)
}

// From north to south, and in each row from west to east.
fn every_spot() -> List<Spot> {
  var spots = List<Spot>()
  for row in 0..66 {
    for column in 0..110 { spots.push(Spot { column, row }) }
  }

  spots
}

// Of those that tie, it's the northernmost, and then the westernmost.
pub fn nearest(spots: [Spot], from: Spot) -> Spot {
  least = spots.map(spot => feet_apart(spot, from)).min() else panic("there are spots")
  tied = spots.filter(spot => feet_apart(spot, from) < least + 1e-9)
  tied.min_by(spot => 1000 * spot.row + spot.column) else panic("one is nearest")
}

pub fn stakes(wood: Wood, grid: Grid) -> List<Spot> {
  (east, south) = spacing(grid)
  every_spot()
    .filter(spot => spot.column % east == wood.anchor.column % east)
    .filter(spot => spot.row % south == wood.anchor.row % south)
    .map(spot => staked_at(wood, spot))
}

// Where a stake that's meant for this spot ends up.
fn staked_at(wood: Wood, spot: Spot) -> Spot {
  if has_room(wood, spot) { return spot }

  // Trunks are too far apart to block all the ground within 20 feet.
  near = every_spot().filter(other => feet_apart(spot, other) < 20.0)
  nearest(near.filter(other => has_room(wood, other)), spot)
}

// A stake and its mirages, in the order that she goes to them.
pub fn stations(gauge: Gauge, stake: Spot) -> List<Station> {
  var all = List<Station>()
  for row in images(gauge, stake.row, 396) {
    for column in images(gauge, stake.column, 660) { all.push(Station { column, row }) }
  }

  all
}

pub fn stations_of(gauge: Gauge, grid: Grid?, spot: Spot) -> List<Station> {
  if grid is none { [over(spot)] } else { stations(gauge, spot) }
}

pub fn mirage_name(station: Station) -> Text {
  across = if station.column < 0 { "west" } else if station.column > 109 { "east" } else { "" }
  along = if station.row < 0 { "north" } else if station.row > 65 { "south" } else { "" }
  if across != "" and along != "" { "corner" } else { across + along }
}

// A column or a row, and then its mirror image if it's near an end of a side this many feet long.
fn images(gauge: Gauge, paces: Int, side: Int) -> List<Int> {
  feet = 6 * paces + 3
  near = [0, side].filter(edge => F64((edge - feet).abs()) < reach_feet(gauge))
  [paces] + near.map(edge => (2 * edge - feet - 3) / 6)
}

// A stand's share of the wood, as the legend gives it.
pub fn percent(wood: Wood, stand: Cover) -> F64 {
  (F64(100 * wood.covers.count(other => other == stand)) / F64(110 * 66)).round()
}

pub fn points_in(wood: Wood, stand: Cover, points: [Point]) -> Int {
  points.count(point => cover(wood, point.spot) == stand)
}

// Whether there are four points or more, off the edge and apart, and each stand is within a point
// of its share.
pub fn are_evenly_spread(wood: Wood, gauge: Gauge, points: [Point]) -> Bool {
  for place, point in points {
    if is_near_edge(gauge, point.spot) { return false }
    if points[..place].any(other => are_crowded(gauge, other.spot, point.spot)) { return false }
  }

  points.size >= 4 and Cover.all.all(stand => {
    fair_share = percent(wood, stand) * F64(points.size) / 100.0
    (F64(points_in(wood, stand, points)) - fair_share).abs() < 1.0
  })
}

// How much of the circle that one spot reaches is in the other's. That's two equal segments.
fn shared_ground(gauge: Gauge, one: Spot, other: Spot) -> F64 {
  radius = reach_feet(gauge)
  angle = 2.0 * min(feet_apart(one, other) / 2.0 / radius, 1.0).acos()
  segment = radius * radius * (angle - angle.sin()) / 2.0
  2.0 * segment / (pi * radius * radius)
}

// A faultless count at each spot that looks like this one on the map.
pub fn counts_on_like_ground(wood: Wood, gauge: Gauge, grid: Grid?, spot: Spot) -> List<F64> {
  var counts = List<F64>()
  for row in 0..66 {
    for column in 0..110 {
      other = Spot { column, row }
      if cover(wood, other) != cover(wood, spot) { continue }
      if is_near_edge(gauge, other) != is_near_edge(gauge, spot) { continue }
      counts.push(F64(belonging(wood, gauge, grid, other)))
    }
  }

  counts
}

pub fn mean(values: [F64]) -> F64 { values.sum() / F64(values.size) }

fn variance(values: [F64]) -> F64 {
  mean(values.map(value => value * value)) - mean(values).powi(2)
}

// How far the 95% limits of 6, 10 or 15 tallies run to either side, in square feet per acre.
pub fn margin(gauge: Gauge, tallies: [F64]) -> F64 {
  t = match tallies.size {
    6 => 2.571
    10 => 2.262
    else => 2.145
  }

  squares = tallies.sum(tally => (tally - mean(tallies)).powi(2))
  deviation = (squares / F64(tallies.size - 1)).sqrt()
  F64(factor(gauge)) * deviation / F64(tallies.size).sqrt() * t
}

fn true_total(wood: Wood) -> F64 {
  wood.trees.sum(tree => pi * (inches(tree) / 24.0).powi(2)) / 6.0
}

// The luck that a whole grid is shown from each anchor, in tenths of a square foot per acre.
fn luck_by_anchor(wood: Wood, gauge: Gauge, grid: Grid) -> List<F64> {
  (east, south) = spacing(grid)
  truth = (10.0 * true_total(wood)).round()
  counts = Map.of(every_spot(), spot => (spot, belonging(wood, gauge, grid, staked_at(wood, spot))))
  every_spot().map(anchor => {
    var tallies = List<F64>()
    for row in anchor.row % south..66 by south {
      for column in anchor.column % east..110 by east {
        tallies.push(F64(counts[Spot { column, row }]))
      }
    }

    (10.0 * F64(factor(gauge)) * mean(tallies)).round() - truth
  })
}

// This widens the range a tenth at a time, until it holds luck from 95% of the anchors.
fn grid_luck_range(wood: Wood, gauge: Gauge, grid: Grid) -> F64 {
  lucks = luck_by_anchor(wood, gauge, grid)
  var range = 0.0
  while 100 * lucks.count(luck => -range <= luck <= range) < 95 * 7260 { range += 1.0 }
  range / 10.0
}

// All are in square feet per acre.
pub data Figures {
  truth: F64,
  estimate: F64,
  miscounts: F64,
  choice: F64,
  luck: F64,
  luck_range: F64,
}

pub fn figures(wood: Wood, gauge: Gauge, grid: Grid?, points: [Point]) -> Figures {
  per_tree = F64(factor(gauge)) / F64(points.size)
  truth = true_total(wood)
  estimate = per_tree * F64(points.sum(point => point.circles.sum(circle => circle.counted.size)))
  miscounts =
    estimate - per_tree * F64(points.sum(point => belonging(wood, gauge, grid, point.spot)))
  if grid is some(laid)
      and stakes(wood, laid).all(stake => points.any(point => point.spot == stake)) {
    luck_range = grid_luck_range(wood, gauge, laid)
    luck = estimate - miscounts - truth
    return Figures { truth, estimate, miscounts, choice: 0.0, luck, luck_range }
  }

  grounds = points.map(point => counts_on_like_ground(wood, gauge, grid, point.spot))
  choice = per_tree * grounds.sum(counts => mean(counts)) - truth
  spreads = grounds.map(counts => variance(counts).sqrt())
  var total_variance = spreads.sum(spread => spread * spread)
  for later, point in points {
    for earlier in 0..later {
      correlation = shared_ground(gauge, points[earlier].spot, point.spot)
      total_variance += 2.0 * correlation * spreads[earlier] * spreads[later]
    }
  }

  Figures {
    truth,
    estimate,
    miscounts,
    choice,
    luck: estimate - truth - miscounts - choice,
    luck_range: 2.0 * per_tree * total_variance.sqrt(),
  }
}
