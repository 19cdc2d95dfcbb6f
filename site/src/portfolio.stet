// The measurements that a reader has kept, and the open one that has taken over her studio.
import json { Json }
import ./measurement { Measurement }
import ./run { Notch }

// A bridged measurement, under the number that it has in the results.
pub data Kept { key number: Int, run: Measurement }

pub Kept is Json

pub fn Kept.title(self) -> Text { "Study {@number}" }

pub type Portfolio {
  pub readonly open: Measurement?,
  pub readonly kept: List<Kept>,
  next_number: Int,
}
  // The results have only measurements whose answers have been shown.
  claim every it in @kept { it.run.progress().is_bridged }
  // No number is used twice.
  claim every it in @kept { it.number < @next_number }
  claim every i in 1..@kept.size { @kept[i - 1].number < @kept[i].number }
  claim every method { @next_number >= (old self).next_number }
  // A kept measurement never changes, and only removing it takes it away.
  claim every method except [remove] { @kept.starts_with((old self).kept) }
  // Only abandoning an unbridged measurement takes away its colors or its sliders, and only that
  // or "Take back" takes a match.
  claim every method except [abandon, take_back] {
    if (old self).open is some(earlier) and not earlier.progress().is_bridged {
      @open is some(now)
        and now.has_same_deal(earlier)
        and now.progress().submitted.starts_with(earlier.progress().submitted)
    }
  }
  // Once she may have seen a measurement's answer, its matches stand for as long as it's open.
  claim every method {
    if (old self).open is some(earlier)
        and earlier.is_complete()
        and not earlier.progress().is_bridge_unseen {
      if @open is some(now) {
        now.progress().submitted == earlier.progress().submitted
          and not now.progress().is_bridge_unseen
      }
    }
  }

pub Portfolio is Json

pub fn Portfolio.new() -> Portfolio { Portfolio { open: none, kept: [], next_number: 1 } }

// If another tab has begun a measurement first, that one stays.
pub fn Portfolio.begin(edit self, measurement: Measurement) {
  claim @open == (old @open else measurement)

  if @open is none { @open = measurement }
}

// Here and below, `seen` is what the reader was looking at. If another tab has changed that since,
// nothing happens.
pub fn Portfolio.submit(edit self, seen: Measurement, notch: Notch) {
  claim if old @open == seen and not seen.is_complete() {
    @open is some(now)
      and now.progress().submitted == seen.progress().submitted + [notch]
      and @kept == old @kept
  } else {
    identical(self, old self)
  }

  if edit @open is some(measurement) and measurement == seen { measurement.apply(:submit(notch)) }
}

pub fn Portfolio.take_back(edit self, seen: Measurement) {
  claim identical(self, Portfolio { ..old self, open: @open })
  claim if old @open == seen and seen.can_take_back() {
    @open is some(now)
      and now.has_same_deal(seen)
      and now.progress().submitted
        == seen.progress().submitted[..seen.progress().submitted.size - 1]
  } else {
    identical(self, old self)
  }

  if edit @open is some(measurement) and measurement == seen { measurement.apply(:take_back) }
}

pub fn Portfolio.draw_out_bridge(edit self, seen: Measurement) {
  claim identical(self, Portfolio { ..old self, open: @open })
  claim if old @open == seen {
    @open is some(now)
      and not now.progress().is_bridge_unseen
      and now.progress().is_bridged == seen.progress().is_bridged
  } else {
    identical(self, old self)
  }

  if edit @open is some(measurement) and measurement == seen { measurement.apply(:draw_out_bridge) }
}

pub fn Portfolio.lay_bridge(edit self, seen: Measurement) {
  claim if old @open == seen and seen.is_complete() and not seen.progress().is_bridged {
    @open is some(now)
      and now.progress().is_bridged
      and @next_number == old @next_number + 1
      and @kept == old @kept + [Kept { number: old @next_number, run: now }]
  } else {
    identical(self, old self)
  }

  if @open != seen or not seen.is_complete() or seen.progress().is_bridged { return }
  var measurement = seen
  measurement.apply(:lay_bridge)
  @open = measurement
  @kept.push(Kept { number: @next_number, run: measurement })
  @next_number += 1
}

pub fn Portfolio.abandon(edit self, seen: Measurement) {
  claim if old @open == seen and not seen.progress().is_bridged {
    @open is none
  } else {
    identical(self, old self)
  }

  if @open == seen and not seen.progress().is_bridged { @open = none }
}

// Gives the studio back, once the bridge has been laid.
pub fn Portfolio.close(edit self, seen: Measurement) {
  claim if old @open == seen and seen.progress().is_bridged {
    @open is none
  } else {
    identical(self, old self)
  }

  if @open == seen and seen.progress().is_bridged { @open = none }
}

// If its finding is still open in the studio, that goes too.
pub fn Portfolio.remove(edit self, seen: Kept) {
  claim @kept == (old @kept).filter(it => it != seen)

  @close(seen.run)
  prove every later in 0..@kept.size {
    every earlier in 0..later { @kept[earlier].number < @kept[later].number }
  }

  @kept.retain(it => it != seen)
}
