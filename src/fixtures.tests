// Small woods for tests, laid out by hand.
import ./gauge { Diameter }
import ./ground { Position, Spot }
import ./tally { Circle, Point }
import ./wood { Cover, Tree, TreeId, Wood }

pub const middle = Spot { column: 55, row: 33 }
pub const mid_station = middle.station()

// A point with one circle, as in a free cruise.
pub fn point_at(spot: Spot, counted: [TreeId] = [], taped: [TreeId] = []) -> Point {
  circle = Circle { station: spot.station(), counted: Set.of(counted), taped: Set.of(taped) }
  Point { spot, circles: [circle] }
}

// Such a point at each of these spots, counted without a fault with factor 20.
pub fn faultless_points(wood: Wood, spots: [Spot]) -> List<Point> {
  spots.map(spot => point_at(spot, wood.sample(:medium, spot.station())))
}

// An oak that's this far east and north of `middle`, in tenths of a foot.
pub fn oak(east: Int, north: Int, diameter: Diameter) -> Tree {
  center = middle.center()
  position = Position { east: center.east + east, south: center.south - north }
  Tree { position, diameter, species: :oak }
}

pub fn wood_of(trees: [Tree]) -> Wood {
  Wood { trees: copy trees, covers: ground.all_spots().map(_ => Cover.oak_wood), anchor: middle }
}

// The same stands with fewer trees, for tests that ask about every tree from every spot.
pub fn thinned(wood: Wood) -> Wood { Wood { ..wood, trees: copy wood.trees[..200] } }

// With the factor-20 gauge, from the middle of the wood:
pub const small_wood = wood_of([
  oak(0, 150, 240),   // Tag 1 is plainly in.
  oak(0, 300, 200),   // Tag 2 is in, and hidden behind tag 1.
  oak(195, 0, 100),   // Tag 3 is just out.
  oak(0, -194, 100),  // Tag 4 is just in.
  oak(-250, 0, 100),  // Tag 5 is plainly out.
])
