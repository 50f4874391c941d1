// A wood's trees and stands, and how much trunk it truly holds.
import ./gauge { Diameter, Gauge, Reading }
import ./ground { Position, Spot, Station, acres }

pub table Species | title: Str {
  pine            | "pine"
  oak             | "oak"
  birch           | "birch"
}

// The kinds of stand that the map shows.
pub table Cover | title: Str {
  old_pine      | "Old pine"
  oak_wood      | "Oak wood"
  young_birch   | "Young birch"
  cutover       | "Cutover"
}

pub data Tree { position: Position, diameter: Diameter, species: Species }

// A tree's place in `Wood.trees`. The student sees it as a tag number, counted from 1.
pub type TreeId = Size

// `covers` has an entry for each of `ground.all_spots`. Every grid of stakes passes through
// `anchor`.
pub data Wood { trees: List<Tree>, covers: List<Cover>, anchor: Spot }
  where covers.size == ground.spot_count

pub fn Tree.is_in(self, gauge: Gauge, station: Station) -> Bool {
  // The limit is 2.75 feet for each inch of diameter with factor 10, and its square falls as the
  // factor rises. Stations are the middles of six-foot squares.
  spec across = @position.east - (60 * station.column + 30)
  spec along = @position.south - (60 * station.row + 30)
  claim result
    == (1000 * gauge.factor * (across * across + along * along)
      <= 275 * 275 * @diameter * @diameter)

  gauge.takes(@diameter, station.squared_distance(@position))
}

pub fn Tree.tape(self, gauge: Gauge, station: Station) -> Reading {
  claim (result.distance <= result.limit) == @is_in(gauge, station)

  gauge.tape(@diameter, station.squared_distance(@position))
}

// Whether the bark comes within half a foot of this station. Any closer, and one step aside could
// take the student right round the trunk, to where it hides the same trees again.
pub fn Tree.blocks(self, station: Station) -> Bool {
  // A radius in feet is a diameter in inches over 24.
  reach = @diameter + 24 * 5
  24 * 24 * station.squared_distance(@position) <= reach * reach
}

pub fn Wood.cover_at(self, spot: Spot) -> Cover { @covers[spot.index()] }

pub fn Wood.has_room(self, station: Station) -> Bool {
  not @trees.any(tree => tree.blocks(station))
}

// Whether there's room to stand on this spot.
pub fn Wood.is_open(self, spot: Spot) -> Bool { @has_room(spot.station()) }

// The share of the ground that has this cover, to the nearest percent.
pub fn Wood.percent_of(self, cover: Cover) -> Int {
  (100 * @covers.count(other => other == cover) + @covers.size / 2) / @covers.size
}

// The trees that a faultless cruiser would count from this station.
pub fn Wood.sample(self, gauge: Gauge, station: Station) -> List<TreeId> {
  claim every id in result { id < @trees.size }
  claim every id, tree in @trees { result.has(id) == tree.is_in(gauge, station) }
  claim result.size == @trees.count(tree => tree.is_in(gauge, station))

  var ids = List<TreeId>()
  for id, tree in @trees {
    if tree.is_in(gauge, station) { ids.push(id) }
  }

  ids
}

// The true trunk area per acre, in tenths of a square foot, to the nearest tenth.
pub fn Wood.true_area(self) -> Int {
  // A trunk's area in square feet is pi times the square of its diameter in inches, over 576.
  // 355 / 113 is pi to seven figures.
  spec squares = @trees.sum(tree => tree.diameter * tree.diameter)
  claim (result * (113 * 5760 * acres) - 355 * squares).abs() * 2 <= 113 * 5760 * acres

  divisor = 113 * 5760 * acres
  (355 * @trees.sum(tree => tree.diameter * tree.diameter) + divisor / 2) / divisor
}
