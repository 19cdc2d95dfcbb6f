// A reader's runs, one for each plate.
import json { Json }
import random
import ./plate { Plate }
import ./run { Notch, Run }

pub type Notebook { pub readonly runs: List<Run> }
  claim @runs.size == Plate.all.size
  claim every i in 0..@runs.size { Int(@runs[i].plate) == i }

pub Notebook is Json

pub fn Notebook.new(seed: Int) -> Notebook {
  Notebook { runs: Plate.all.map(plate => deal(plate, seed)) }
}

fn deal(plate: Plate, seed: Int) -> Run {
  var rng = random.stream(seed, Int(plate))
  Run(plate, edit rng)
}

pub fn Notebook.run(self, plate: Plate) -> read Run { @runs[Int(plate)] }

// `seen` is the run that the reader was looking at. If another tab has moved it on since, her match
// was made in other surroundings than the ones that it would be filed under, so it's dropped.
pub fn Notebook.submit(edit self, seen: Run, notch: Notch) {
  claim if old @run(seen.plate) != seen { identical(self, old self) }
  claim every plate: Plate {
    plate == seen.plate or identical(@run(plate), (old self).run(plate))
  }

  if @run(seen.plate) == seen { @runs[Int(seen.plate)].submit(notch) }
}

pub fn Notebook.lay_bridge(edit self, plate: Plate) { @runs[Int(plate)].lay_bridge() }

pub fn Notebook.deal_again(edit self, plate: Plate, seed: Int) {
  claim every other: Plate {
    other == plate or identical(@run(other), (old self).run(other))
  }

  @runs[Int(plate)] = deal(plate, seed)
}

pub fn Notebook.first_unfinished(self) -> Plate? {
  @runs.first_where(run => not run.is_bridged)?.plate
}
