// The program's state, and what the student can do to it. It knows nothing about the screen.
import ./gauge { Gauge }
import ./ground { Direction, Spot }
import ./growth { Seed }
import ./wood { Wood }

pub type App {
  pub readonly seed: Seed,
  pub readonly wood: Wood,
  pub readonly gauge: Gauge = :medium,
  pub readonly spot: Spot = Spot { column: ground.spot_columns / 2, row: ground.spot_rows / 2 },
}

pub fn App.new(seed: Seed, take wood: Wood) -> App { App { seed, wood } }

pub fn App.change_gauge(edit self) { @gauge = Gauge.all[(Int(@gauge) + 1) % Gauge.all.size] }

pub fn App.walk(edit self, direction: Direction, paces: Size) {
  for _ in 0..paces { @spot = @spot.neighbor(direction) else return }
}
