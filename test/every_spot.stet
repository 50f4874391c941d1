// It's proved that she can count every tree that belongs, but not that she gets to see it, which
// depends on how the trees happen to grow. This tries that at every open spot of some woods and at
// its mirages, with each gauge, using only her own moves. slow/many_woods.sh runs it on more.
//
// It rightly reports one tree in each of woods 8027, 10251 and 78437, which she has to tape unseen.
import cli
import cores
import /src/gauge { Gauge }
import /src/ground { Station }
import /src/growth { Seed }
import /src/mirages
import /src/panorama { max_steps_aside }
import /src/sweep { Side, Sweep }
import /src/wood { TreeId, Wood }

// Look for a tree that belongs in a sample but can't be seen and counted.
data Options {
  first: Seed = 1,  // the number of the first wood
  woods: Size = 8,  // how many woods to try
}

Options is cli.Cli {}

// Turns once round, and counts each of the wanted trees that she sees in the gauge.
fn count_all_round(edit current: Sweep, wanted: Set<TreeId>) {
  var met = Set<TreeId>()
  loop {
    current.turn(:right)
    trunk = current.sighted_trunk() else return
    if met.has(trunk.id) { return }
    met.add(trunk.id)
    if current.view.visibility(trunk) is :hidden { continue }
    if wanted.has(trunk.id) and not current.circle.counted.has(trunk.id) { current.toggle_count() }
  }
}

// Returns the trees that belong at this station, but that she can't see and count from any stance.
fn out_of_reach(wood: Wood, gauge: Gauge, station: Station) -> List<TreeId> {
  wanted = Set.of(wood.sample(gauge, station))
  var current = Sweep.new(wood, gauge, station)
  count_all_round(edit current, wanted)
  for side in Side.all {
    for _ in 0..max_steps_aside + current.stance.abs() {
      if current.circle.counted == wanted { return [] }
      current.step_aside(side, wood, gauge)
      count_all_round(edit current, wanted)
    }
  }

  wanted.difference(current.circle.counted).keys()
}

fn faults_in(seed: Seed) -> List<Text> {
  wood = growth.grow(seed)
  var faults = List<Text>()
  for spot in ground.all_spots().filter(spot => wood.is_open(spot)) {
    for gauge in Gauge.all {
      for station in mirages.stations(gauge, :coarse, spot) {
        for id in out_of_reach(wood, gauge, station) {
          place = "wood {seed}, column {station.column}, row {station.row}, factor {gauge.factor}"
          faults.push("{place}: tree {id + 1} can't be seen and counted")
        }
      }
    }
  }

  faults
}

fn main() -> u8 {
  options = cli.read<Options>("every_spot") catch e { return cli.report(e) }
  seeds = List.filled_by(options.woods, offset => Seed(options.first + offset))
  faults = cores.map(seeds, seed => faults_in(seed)).flat_map(found => found)
  for fault in faults { Console.print(fault) }
  Console.print("{faults.size} trees out of reach in {seeds.size} woods")
  if faults.is_empty() { 0 } else { 1 }
}
