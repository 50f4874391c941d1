// The forestry worked the slow way, from README.md and NOTES.md. It calls none of the program's
// functions, so that a slip in one of them can't be here too.
import ./gauge { Gauge }
import ./ground { Spot }
import ./wood { Tree }

pub table factor(gauge: Gauge) -> Int {
  :narrow => 10
  :medium => 20
  :wide   => 40
}

// In tenths of a foot, squared.
fn squared_distance(tree: Tree, spot: Spot) -> Int {
  across = tree.position.east - (60 * spot.column + 30)
  along = tree.position.south - (60 * spot.row + 30)
  across * across + along * along
}

pub fn feet_away(tree: Tree, spot: Spot) -> F64 { F64(squared_distance(tree, spot)).sqrt() / 10.0 }

pub fn inches(tree: Tree) -> F64 { F64(tree.diameter) / 10.0 }

pub fn limit_feet(gauge: Gauge, diameter_inches: F64) -> F64 {
  2.75 * diameter_inches * (10.0 / F64(factor(gauge))).sqrt()
}

// This compares `feet_away` with `limit_feet`, in whole numbers, so that a tie is exact.
pub fn belongs(tree: Tree, gauge: Gauge, spot: Spot) -> Bool {
  1000 * factor(gauge) * squared_distance(tree, spot) <= 275 * 275 * tree.diameter * tree.diameter
}
