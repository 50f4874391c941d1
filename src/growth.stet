// Grows a wood from a seed. The same seed always gives the same wood.
import random { Rng }
import ./gauge { Diameter }
import ./ground { Position }
import ./wood { Cover, Species, Tree, Wood }

pub type Seed = Int where it >= 0

// `diameter` is the usual one for the main species.
data Habit { trees_per_acre: F64, species: Species, diameter: F64 }

table habit(cover: Cover) -> Habit {
  :old_pine    => Habit { trees_per_acre: 95.0, species: :pine, diameter: 205.0 }
  :oak_wood    => Habit { trees_per_acre: 125.0, species: :oak, diameter: 140.0 }
  :young_birch => Habit { trees_per_acre: 220.0, species: :birch, diameter: 75.0 }
  :cutover     => Habit { trees_per_acre: 26.0, species: :oak, diameter: 115.0 }
}

// Each stand is the ground that's nearest to its heart. Its `stocking` scales the number of trees,
// so that the answer can't be learned from the map.
data Stand { heart: Position, cover: Cover, stocking: F64 }

// The stands' hearts are scattered over a grid of this many columns and rows.
const stand_columns = 4
const stand_rows = 2

// Trunks' centers are at least four feet apart, which keeps the thickest from touching.
const min_spacing = 40

// Candidate trees are thrown at this rate, and each stand keeps its share of them.
const throws_per_acre = 320

// Seeds that the program chooses are short enough to read off the screen and share.
const max_random_seed = 99_999

pub fn random_seed(other_than: Seed? = none) -> Seed {
  claim result != other_than

  drawn = 1 + Random.below(max_random_seed)
  if drawn == other_than { drawn % max_random_seed + 1 } else { drawn }
}

pub fn grow(seed: Seed) -> Wood {
  var rng = random.new(seed)
  stands = lay_out_stands(edit rng)
  var trees = List<Tree>()
  for _ in 0..throws_per_acre * ground.acres {
    position = Position { east: rng.below(ground.width), south: rng.below(ground.depth) }
    stand = stand_at(stands, position.spot().center())
    density = habit(stand.cover).trees_per_acre * stand.stocking
    if rng.chance(density / F64(throws_per_acre)) and has_room(trees, position) {
      trees.push(grow_tree(edit rng, habit(stand.cover), position))
    }
  }

  // The anchor is drawn last, so that it has no say in how the trees grow.
  spots = ground.all_spots()
  anchor = spots[rng.below(spots.size)]
  Wood { trees, covers: spots.map(spot => stand_at(stands, spot.center()).cover), anchor }
}

fn lay_out_stands(edit rng: Rng) -> List<Stand> {
  var covers: List<Cover> = [:old_pine, :old_pine, :oak_wood, :oak_wood, :young_birch, :cutover]
  while covers.size < stand_columns * stand_rows {
    covers.push(Cover.all[rng.below(Cover.all.size)])
  }

  rng.shuffle(edit covers)

  block_width = ground.width / stand_columns
  block_depth = ground.depth / stand_rows
  wood_stocking = 0.8 + 0.4 * rng.float()
  var stands = List<Stand>()
  for block, cover in covers {
    heart = Position {
      east: block % stand_columns * block_width + rng.below(block_width),
      south: block / stand_columns * block_depth + rng.below(block_depth),
    }

    stands.push(Stand { heart, cover, stocking: wood_stocking * (0.9 + 0.2 * rng.float()) })
  }

  stands
}

fn stand_at(stands: [Stand], position: Position) -> Stand {
  // The waves keep the stands' borders from being straight.
  east = F64(position.east) + 160.0 * (F64(position.south) / 230.0).sin()
  south = F64(position.south) + 160.0 * (F64(position.east) / 290.0).sin()
  stands.min_by(stand => {
    (F64(stand.heart.east) - east).powi(2) + (F64(stand.heart.south) - south).powi(2)
  }) else panic("a wood has stands")
}

fn has_room(trees: [Tree], position: Position) -> Bool {
  trees.all(tree => tree.position.squared_distance(position) >= min_spacing * min_spacing)
}

fn grow_tree(edit rng: Rng, habit: Habit, position: Position) -> Tree {
  is_stray = rng.chance(0.2)
  species = if is_stray { Species.all[rng.below(Species.all.size)] } else { habit.species }

  // Birches stay slender, even among old pines.
  usual = if species is :birch { min(habit.diameter, 95.0) } else { habit.diameter }
  spread = 0.45 + 0.55 * (rng.float() + rng.float())
  diameter = Diameter.of((usual * spread).to_int() else panic("a diameter is finite"))
  Tree { position, species, diameter: diameter else panic("the habits give possible diameters") }
}
