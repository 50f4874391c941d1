// The program's state, and what the student can do to it. It knows nothing about the screen.
import ./gauge { Gauge }

pub type App { pub readonly gauge: Gauge = :medium }

pub fn App.new() -> App { App {} }

pub fn App.change_gauge(edit self) { @gauge = Gauge.all[(Int(@gauge) + 1) % Gauge.all.size] }
