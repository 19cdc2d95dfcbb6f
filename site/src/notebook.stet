// A reader's runs, one for each plate.
import json { Json }
import random
import ./plate { Plate }
import ./plate_run { PlateRun }
import ./run { Notch }

pub type Notebook { pub readonly runs: List<PlateRun> }
  claim @runs.size == Plate.all.size
  claim every i in 0..@runs.size { Int(@runs[i].plate) == i }
  // Only dealing again can change a reference's color, or its sliders.
  claim every method except [deal_again] {
    every i in 0..@runs.size {
      @runs[i].reference_color() == (old self).runs[i].reference_color()
        and @runs[i].has_same_deal((old self).runs[i])
    }
  }
  // Until its answer has been shown, nothing takes a plate's deal away, and only the reader's own
  // "Take back" takes a match.
  claim every method except [take_back] {
    every i, earlier in (old self).runs {
      earlier.is_bridged
        or (@runs[i].has_same_deal(earlier) and @runs[i].submitted.starts_with(earlier.submitted))
    }
  }
  // Once she may have seen a plate's answer, its matches stand until it's dealt again.
  claim every method except [deal_again] {
    every i, earlier in (old self).runs {
      if earlier.is_complete() and not earlier.is_bridge_unseen {
        @runs[i].submitted == earlier.submitted and not @runs[i].is_bridge_unseen
      }
    }
  }

pub Notebook is Json

pub fn Notebook.new(seed: Int) -> Notebook {
  claim every run in result.runs { run.submitted.is_empty() and not run.is_bridged }

  Notebook { runs: Plate.all.map(plate => deal(plate, seed)) }
}

fn deal(plate: Plate, seed: Int) -> PlateRun {
  var rng = random.stream(seed, Int(plate))
  PlateRun(plate, edit rng)
}

pub fn Notebook.run(self, plate: Plate) -> read PlateRun {
  claim result.plate == plate

  @runs[Int(plate)]
}

// `seen` is the run that the reader was looking at. If another tab has moved it on since, her match
// was made in other surroundings than the ones that it would be filed under, so it's dropped.
pub fn Notebook.submit(edit self, seen: PlateRun, notch: Notch) {
  claim if old @run(seen.plate) == seen and not seen.is_complete() {
    @run(seen.plate).submitted == seen.submitted + [notch] and not @run(seen.plate).is_bridged
  } else {
    identical(self, old self)
  }

  claim every plate: Plate {
    plate == seen.plate or identical(@run(plate), (old self).run(plate))
  }

  if @run(seen.plate) == seen { @runs[Int(seen.plate)].submit(notch) }
}

// If another tab has changed the run since `seen`, its latest match may not be the one that she
// meant, so nothing happens.
pub fn Notebook.take_back(edit self, seen: PlateRun) {
  claim if old @run(seen.plate) == seen and seen.can_take_back() {
    @run(seen.plate).submitted == seen.submitted[..seen.submitted.size - 1]
  } else {
    identical(self, old self)
  }

  claim every plate: Plate {
    plate == seen.plate or identical(@run(plate), (old self).run(plate))
  }

  if @run(seen.plate) == seen { @runs[Int(seen.plate)].take_back() }
}

pub fn Notebook.draw_out_bridge(edit self, plate: Plate) {
  claim not @run(plate).is_bridge_unseen
  claim @run(plate).submitted == (old self).run(plate).submitted
  claim @run(plate).is_bridged == (old self).run(plate).is_bridged
  claim every other: Plate {
    other == plate or identical(@run(other), (old self).run(other))
  }

  @runs[Int(plate)].draw_out_bridge()
}

pub fn Notebook.lay_bridge(edit self, plate: Plate) {
  claim @run(plate).is_bridged == (old self).run(plate).is_complete()
  claim @run(plate).submitted == (old self).run(plate).submitted
  claim every other: Plate {
    other == plate or identical(@run(other), (old self).run(other))
  }

  @runs[Int(plate)].lay_bridge()
}

// `seen` is the result that the reader agreed to erase, which another tab may have replaced since.
pub fn Notebook.deal_again(edit self, seen: PlateRun, seed: Int) {
  // The new run comes from the seed alone, so nothing is left of the answer that was seen.
  claim if old @run(seen.plate) == seen and seen.is_bridged {
    @run(seen.plate) == deal(seen.plate, seed)
      and @run(seen.plate).submitted.is_empty()
      and not @run(seen.plate).is_bridged
  } else {
    identical(self, old self)
  }

  claim every other: Plate {
    other == seen.plate or identical(@run(other), (old self).run(other))
  }

  if @run(seen.plate) == seen and seen.is_bridged {
    @runs[Int(seen.plate)] = deal(seen.plate, seed)
  }
}

pub fn Notebook.first_unfinished(self) -> Plate? {
  @runs.first_where(run => not run.is_bridged)?.plate
}
