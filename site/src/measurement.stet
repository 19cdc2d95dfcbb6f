// One measurement of a study: a copy of the reader's colors, and her matches to her own paint. The
// sliders are private, and no miss leaves this file until every match is in.
import colors { Color }
import format { Flat }
import json { Json }
import random { Rng }
import ./axis { Axis, Room, distance }
import ./progress { Change, Progress }
import ./refusal { Refusal }
import ./run { Match, Notch, Question, is_swapped, last_notch, starts_from_below }
import ./scale { Scale, paint_level }
import ./scene { Scene }

pub const match_count = 6

// A slider that covers `below` steps under the answer and `above` steps over it.
data Slider { below: Int, above: Int, start: Int }
  where 0 <= below <= 50 and 0 <= above <= 50 and 0 <= start <= below + above <= last_notch

pub type Measurement {
  pub readonly scene: Scene,
  pub readonly paint: Color,
  pub readonly axis: Axis,
  sliders: List<Slider>,
  flat_progress: Flat<Progress> = Flat(Progress()),
}
  claim @sliders.size == match_count and @flat_progress.value.fits(match_count)
  claim every i, notch in @flat_progress.value.submitted {
    notch <= @sliders[i].below + @sliders[i].above
  }
  // A measurement keeps exactly the colors that the reader chose.
  claim every method { @has_same_deal(old self) }

pub Measurement is Json

pub fn Measurement.new(scene: Scene, paint: Color, axis: Axis, seed: Int) -> Measurement {
  require Refusal.of(scene, paint, axis) is none
  spec space = axis.room(paint)
  claim result.scene == scene and result.paint == paint and result.axis == axis
  claim result.progress().submitted.is_empty()

  // Its advice will be about two places, which have to differ by their colors or by a shadow.
  claim if distance(result.scene.first, result.scene.second) < 3.0 { result.scene.layout == :floor }

  // A slider never leaves the scale, and reaches well past the answer.
  claim every slider in result.sliders {
    reaches_well(slider.below, space.less) and reaches_well(slider.above, space.more)
  }

  // It starts at least 10 steps off: low, low, high, high, low and low.
  claim every i, slider in result.sliders {
    if i == 2 or i == 3 {
      slider.start >= slider.below + 10
    } else {
      slider.start <= slider.below - 10
    }
  }

  var rng = random.new(seed)
  room = axis.room(paint)
  sliders = List.filled_by(match_count, index => deal_slider(index, room, edit rng))
  Measurement { scene, paint, axis, sliders }
}

spec fn reaches_well(reach: Int, room: Int) -> Bool {
  15 <= reach <= room and (room < 30 or reach >= 22)
}

// The shortest and the longest reach on a side that has this much room.
fn reaches(room: Int) -> (Int, Int) {
  (if room >= 30 { 22 } else { 15 }, min(room, 50))
}

// A slider's length and start are settled first, and then it's slid along the scale by a secret
// `shift`, so that neither says where the answer is.
fn deal_slider(index: Int, room: Room, edit rng: Rng) -> Slider {
  (least_below, most_below) = reaches(room.less)
  (least_above, most_above) = reaches(room.more)
  slack = min(most_below - least_below, most_above - least_above)
  below = rng.between(least_below, most_below - slack)
  above = rng.between(least_above + slack, most_above)
  start = if starts_from_below(index) {
    rng.between(2, least_below - 10)
  } else {
    below + above - rng.between(2, least_above - 10)
  }

  shift = rng.between(0, slack)
  Slider { below: below + shift, above: above - shift, start }
}

// Whether two runs have the same colors, scale and sliders.
pub spec fn Measurement.has_same_deal(self, other: Measurement) -> Bool {
  @scene == other.scene
    and @paint == other.paint
    and @axis == other.axis
    and @sliders == other.sliders
}

pub fn Measurement.scale(self) -> Scale {
  // The true match is her exact paint.
  claim result.color(paint_level) == @paint

  :through(@paint, @axis)
}

pub fn Measurement.progress(self) -> read Progress { @flat_progress.value }

pub fn Measurement.is_complete(self) -> Bool { @progress().is_complete(match_count) }

pub fn Measurement.can_take_back(self) -> Bool { @progress().can_take_back(match_count) }

pub fn Measurement.without_bridge(self) -> Measurement {
  Measurement { ..self, flat_progress: Flat(@progress().without_bridge()) }
}

pub fn Measurement.apply(edit self, change: Change) {
  require if change is :submit(notch) and @question() is some(asked) { notch <= asked.last }

  @flat_progress.value.apply(change, match_count)
}

pub fn Measurement.question(self) -> Question? {
  claim (result is none) == (@progress().submitted.size == 6)
  claim if result is some(asked) {
    dealt = @sliders[@progress().submitted.size]
    asked.index == @progress().submitted.size
      and asked.start == dealt.start
      and asked.lowest == paint_level - dealt.below
      and asked.lowest + asked.last == paint_level + dealt.above
  }

  index = @progress().submitted.size
  slider = try @sliders.get(index)
  Question {
    index,
    lowest: paint_level - slider.below,
    start: slider.start,
    last: slider.below + slider.above,
  }
}

// This is empty until the sixth match is in.
pub fn Measurement.matches(self) -> List<Match> {
  claim result.size == if @progress().submitted.size < 6 { 0 } else { 6 }
  claim every i in 0..result.size {
    result[i].reference == paint_level
      and result[i].chosen == paint_level - @sliders[i].below + @progress().submitted[i]
      and result[i].is_swapped == (i % 2 == 1)
  }

  if not @is_complete() { return [] }
  submitted = @progress().submitted
  List.filled_by(match_count, index => {
    (slider, notch) = (@sliders[index], submitted[index])
    Match {
      reference: paint_level,
      chosen: paint_level - slider.below + notch,
      is_swapped: is_swapped(index),
      is_at_end: notch == 0 or notch == slider.below + slider.above,
    }
  })
}

// Whichever match she slips on, taking it back leaves the measurement just as it was.
pub proof fn a_slip_leaves_no_trace_in_a_measurement(measurement: Measurement, slip: Notch) {
  require measurement.question() is some(asked) and slip <= asked.last
  claim identical(slipped_and_taken_back(measurement, slip), measurement)
}

spec fn slipped_and_taken_back(measurement: Measurement, slip: Notch) -> Measurement {
  var later = measurement
  later.apply(:submit(slip))
  later.apply(:take_back)
  later
}
