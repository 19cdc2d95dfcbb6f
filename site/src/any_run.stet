// A run of either kind, for the views and the actions that treat both alike.
import ./measurement { Measurement }
import ./plate_run { PlateRun }
import ./progress { Progress }
import ./run { Match }

pub type AnyRun = of_plate(PlateRun) | of_measurement(Measurement)

pub fn AnyRun.progress(self) -> read Progress {
  match self {
    :of_plate(run) => run.progress()
    :of_measurement(run) => run.progress()
  }
}

pub fn AnyRun.can_take_back(self) -> Bool {
  match self {
    :of_plate(run) => run.can_take_back()
    :of_measurement(run) => run.can_take_back()
  }
}

pub fn AnyRun.matches(self) -> List<Match> {
  match self {
    :of_plate(run) => run.matches()
    :of_measurement(run) => run.matches()
  }
}

// The deal and the matches made so far. A tab can sleep through any number of changes, so a view
// that keeps anything about a run has this as its key.
pub fn AnyRun.without_bridge(self) -> AnyRun {
  match self {
    :of_plate(run) => :of_plate(run.without_bridge())
    :of_measurement(run) => :of_measurement(run.without_bridge())
  }
}
