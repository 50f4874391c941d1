// Rule 11. In some woods, this averages complete, faultless staked cruises over every anchor, with
// each gauge and grid. It can't be proved, since the trees over 18 inches and the stakes that move
// leave a small bias, which depends on how a wood happens to grow. slow/many_woods.sh tries more.
import cli
import cores
import /src/gauge { Gauge }
import /src/ground { Spot }
import /src/growth { Seed }
import /src/mirages
import /src/stakes { Grid }
import /src/tally
import /src/wood { Wood }

// Look for a wood in which staked cruises average more than 2% from the true total.
data Options {
  first: Seed = 1,   // the number of the first wood
  woods: Size = 40,  // how many woods to try
}

Options is cli.Cli {}

data Bias { percent: F64, place: Text }

// The stakes of each different layout. Equally many anchors give each one.
fn layouts(take wood: Wood, grid: Grid) -> List<List<Spot>> {
  var found = List<List<Spot>>()
  for anchor in ground.all_spots()
      .filter(spot => spot.column < grid.across and spot.row < grid.down) {
    wood.anchor = anchor
    found.push(grid.lay_out(wood))
  }

  found
}

fn biases_in(seed: Seed) -> List<Bias> {
  wood = growth.grow(seed)
  var biases = List<Bias>()
  for grid in Grid.all {
    cruises = layouts(copy wood, grid)
    for gauge in Gauge.all {
      total = cruises.sum(cruise => {
        stations = cruise.flat_map(stake => mirages.stations(gauge, grid, stake))
        trees = stations.sum(station => wood.sample(gauge, station).size)
        tally.area_from_count(gauge, trees, cruise.size)
      })

      biases.push(Bias {
        percent: 100.0 * (F64(total) / F64(cruises.size * wood.true_area()) - 1.0),
        place: "wood {seed}, factor {gauge.factor}, {grid.stakes} stakes",
      })
    }
  }

  biases
}

fn main() -> u8 {
  options = cli.read<Options>("fair") catch e { return cli.report(e) }
  seeds = List.filled_by(options.woods, offset => Seed(options.first + offset))
  biases = cores.map(seeds, seed => biases_in(seed)).flat_map(found => found)
  worst = biases.max_by(bias => bias.percent.abs()) else return 0
  Console.print("The worst of {seeds.size} woods is {worst.percent.to_fixed(2)}%, in {worst.place}")
  if worst.percent.abs() <= 2.0 { 0 } else { 1 }
}
