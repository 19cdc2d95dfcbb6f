// A reader's runs, one for each plate.
import json { Json }
import random
import ./plate { Plate }
import ./plate_run { PlateRun }
import ./run { Notch }

pub type Notebook { pub readonly runs: List<PlateRun> }
  claim @runs.size == Plate.all.size
  claim every i in 0..@runs.size { Int(@runs[i].plate) == i }
  // Only dealing again can change a reference's color, or its sliders.
  claim every method except [deal_again] {
    every i in 0..@runs.size {
      @runs[i].reference_color() == (old self).runs[i].reference_color()
        and @runs[i].has_same_deal((old self).runs[i])
    }
  }
  // Until its answer has been shown, nothing takes a plate's deal away, and only the reader's own
  // "Take back" takes a match.
  claim every method except [take_back] {
    every i, earlier in (old self).runs {
      earlier.progress().is_bridged
        or (@runs[i].has_same_deal(earlier)
          and @runs[i].progress().submitted.starts_with(earlier.progress().submitted))
    }
  }
  // Once she may have seen a plate's answer, its matches stand until it's dealt again.
  claim every method except [deal_again] {
    every i, earlier in (old self).runs {
      if earlier.is_complete() and not earlier.progress().is_bridge_unseen {
        @runs[i].progress().submitted == earlier.progress().submitted
          and not @runs[i].progress().is_bridge_unseen
      }
    }
  }

pub Notebook is Json

pub fn Notebook.new(seed: Int) -> Notebook {
  claim every run in result.runs {
    run.progress().submitted.is_empty() and not run.progress().is_bridged
  }

  Notebook { runs: Plate.all.map(plate => deal(plate, seed)) }
}

fn deal(plate: Plate, seed: Int) -> PlateRun {
  var rng = random.stream(seed, Int(plate))
  PlateRun(plate, edit rng)
}

pub fn Notebook.run(self, plate: Plate) -> read PlateRun {
  claim result.plate == plate

  @runs[Int(plate)]
}

// `seen` is the run that the reader was looking at. If another tab has moved it on since, her match
// was made in other surroundings than the ones that it would be filed under, so it's dropped.
pub fn Notebook.submit(edit self, seen: PlateRun, notch: Notch) {
  claim if old @run(seen.plate) == seen and not seen.is_complete() {
    @run(seen.plate).progress().submitted == seen.progress().submitted + [notch]
      and not @run(seen.plate).progress().is_bridged
  } else {
    identical(self, old self)
  }

  claim every plate: Plate {
    plate == seen.plate or identical(@run(plate), (old self).run(plate))
  }

  if @run(seen.plate) == seen { @runs[Int(seen.plate)].apply(:submit(notch)) }
}

// If another tab has changed the run since `seen`, its latest match may not be the one that she
// meant, so nothing happens.
pub fn Notebook.take_back(edit self, seen: PlateRun) {
  claim if old @run(seen.plate) == seen and seen.can_take_back() {
    @run(seen.plate).progress().submitted
      == seen.progress().submitted[..seen.progress().submitted.size - 1]
  } else {
    identical(self, old self)
  }

  claim every plate: Plate {
    plate == seen.plate or identical(@run(plate), (old self).run(plate))
  }

  if @run(seen.plate) == seen { @runs[Int(seen.plate)].apply(:take_back) }
}

pub fn Notebook.draw_out_bridge(edit self, plate: Plate) {
  claim not @run(plate).progress().is_bridge_unseen
  claim @run(plate).progress().submitted == (old self).run(plate).progress().submitted
  claim @run(plate).progress().is_bridged == (old self).run(plate).progress().is_bridged
  claim every other: Plate {
    other == plate or identical(@run(other), (old self).run(other))
  }

  @runs[Int(plate)].apply(:draw_out_bridge)
}

pub fn Notebook.lay_bridge(edit self, plate: Plate) {
  claim @run(plate).progress().is_bridged == (old self).run(plate).is_complete()
  claim @run(plate).progress().submitted == (old self).run(plate).progress().submitted
  claim every other: Plate {
    other == plate or identical(@run(other), (old self).run(other))
  }

  @runs[Int(plate)].apply(:lay_bridge)
}

// `seen` is the result that the reader agreed to erase, which another tab may have replaced since.
pub fn Notebook.deal_again(edit self, seen: PlateRun, seed: Int) {
  // The new run comes from the seed alone, so nothing is left of the answer that was seen.
  claim if old @run(seen.plate) == seen and seen.progress().is_bridged {
    @run(seen.plate) == deal(seen.plate, seed)
      and @run(seen.plate).progress().submitted.is_empty()
      and not @run(seen.plate).progress().is_bridged
  } else {
    identical(self, old self)
  }

  claim every other: Plate {
    other == seen.plate or identical(@run(other), (old self).run(other))
  }

  if @run(seen.plate) == seen and seen.progress().is_bridged {
    @runs[Int(seen.plate)] = deal(seen.plate, seed)
  }
}

pub fn Notebook.first_unfinished(self) -> Plate? {
  @runs.first_where(run => not run.progress().is_bridged)?.plate
}
