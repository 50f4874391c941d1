// Small woods for tests, laid out by hand.
import ./gauge { Diameter }
import ./ground { Position, Spot }
import ./wood { Cover, Tree, Wood }

pub const middle = Spot { column: 55, row: 33 }

// An oak that's this far east and north of `middle`, in tenths of a foot.
pub fn oak(east: Int, north: Int, diameter: Diameter) -> Tree {
  center = middle.center()
  position = Position { east: center.east + east, south: center.south - north }
  Tree { position, diameter, species: :oak }
}

pub fn wood_of(trees: [Tree]) -> Wood {
  Wood { trees: copy trees, covers: ground.all_spots().map(_ => Cover.oak_wood) }
}
