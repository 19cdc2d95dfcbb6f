// One go at a plate: a reference, and the reader's matches to it. The reference's level is private,
// and nothing that's worked out from it but its paint leaves this file until every match is in.
import colors { Color }
import format { Flat }
import json { Json }
import random { Rng }
import ./plate { Plate }
import ./progress { Change, Progress }
import ./run { Match, Notch, Question, is_swapped, last_notch, starts_from_below }
import ./scale { Level }

// The slider covers a different stretch of the scale for each match, beginning at `lowest`, so a
// position can't be remembered from one match to the next.
data Trial { lowest: Int, start: Notch } where 0 <= lowest <= 100 - last_notch

pub type PlateRun {
  pub readonly plate: Plate,
  reference: Level,
  trials: List<Trial>,
  flat_progress: Flat<Progress> = Flat(Progress()),
}
  claim @trials.size == @plate.match_count
  claim @flat_progress.value.fits(@trials.size)
  // Submitting or taking back a match swaps the surroundings. Neither that nor the bridge changes
  // the reference's color.
  claim every method {
    @has_same_deal(old self) and @reference_color() == old @reference_color()
  }

pub PlateRun is Json

pub fn PlateRun.new(plate: Plate, edit rng: Rng) -> PlateRun {
  claim result.plate == plate and result.progress().submitted.is_empty()

  // A slider that began on the answer, or ended near it, would give it away.
  claim every trial in result.trials {
    (trial.lowest + trial.start - result.reference).abs() >= 10
      and trial.lowest + 22 <= result.reference <= trial.lowest + last_notch - 22
  }

  // If the arrangements started from different ends, stopping short would pass for an effect.
  claim every i in 1..result.trials.size {
    if is_swapped(i) {
      starts_low(result.trials[i]) == starts_low(result.trials[i - 1])
    }
  }

  trials = List.filled_by(plate.match_count, index => deal_trial(index, edit rng))
  PlateRun { plate, reference: rng.between(46, 54), trials }
}

fn deal_trial(index: Int, edit rng: Rng) -> Trial {
  from_end = rng.between(2, 12)
  start = if starts_from_below(index) { from_end } else { last_notch - from_end }
  Trial { lowest: rng.between(0, 100 - last_notch), start }
}

spec fn starts_low(trial: Trial) -> Bool { trial.start < last_notch / 2 }

pub fn PlateRun.reference_color(self) -> Color { @plate.scale.color(@reference) }

// Whether two runs have the same plate, reference and sliders.
pub spec fn PlateRun.has_same_deal(self, other: PlateRun) -> Bool {
  @plate == other.plate and @reference == other.reference and @trials == other.trials
}

pub fn PlateRun.progress(self) -> read Progress { @flat_progress.value }

pub fn PlateRun.is_complete(self) -> Bool { @progress().is_complete(@plate.match_count) }

pub fn PlateRun.can_take_back(self) -> Bool { @progress().can_take_back(@plate.match_count) }

pub fn PlateRun.without_bridge(self) -> PlateRun {
  PlateRun { ..self, flat_progress: Flat(@progress().without_bridge()) }
}

pub fn PlateRun.apply(edit self, change: Change) {
  @flat_progress.value.apply(change, @plate.match_count)
}

pub fn PlateRun.question(self) -> Question? {
  claim (result is none) == @is_complete()

  // The slider is the one that was dealt, which was kept off the answer.
  claim if result is some(asked) {
    dealt = @trials[@progress().submitted.size]
    asked.index == @progress().submitted.size
      and asked.lowest == dealt.lowest
      and asked.start == dealt.start
      and asked.last == last_notch
  }

  index = @progress().submitted.size
  trial = try @trials.get(index)
  Question { index, lowest: trial.lowest, start: trial.start, last: last_notch }
}

// The repeats share a reference, so the answer to one would be the answer to all. This is empty
// until the last is in.
pub fn PlateRun.matches(self) -> List<Match> {
  claim result.size
    == if @progress().submitted.size < @plate.match_count { 0 } else { @plate.match_count }
  claim every i in 0..result.size {
    result[i].reference == @reference
      and result[i].chosen == @trials[i].lowest + @progress().submitted[i]
      and result[i].is_swapped == (i % 2 == 1)
  }

  if not @is_complete() { return [] }
  submitted = @progress().submitted
  List.filled_by(submitted.size, index => Match {
    reference: @reference,
    chosen: @trials[index].lowest + submitted[index],
    is_swapped: is_swapped(index),
    is_at_end: submitted[index] == 0 or submitted[index] == last_notch,
  })
}

// While a match is still to come, two runs that differ only in their answer ask the same question
// and give the same results.
pub proof fn the_answer_stays_hidden(run: PlateRun, other_answer: Level) {
  spec other = PlateRun { ..run, reference: other_answer }
  claim other.question() == run.question()
  claim if run.question() is not none { run.matches().is_empty() and other.matches().is_empty() }
}

// `done` is `run` once all its matches are in. Each is filed with the patch, the reference and the
// arrangement that its question had.
pub proof fn a_match_is_filed_as_it_was_asked(run: PlateRun, done: PlateRun) {
  require done.has_same_deal(run) and done.is_complete()
  claim if run.question() is some(asked) {
    index = run.progress().submitted.size
    made = done.matches()[index]
    made.chosen == asked.level_at(done.progress().submitted[index])
      and made.is_swapped == is_swapped(asked.index)
      and made.reference == run.reference
  }
}

// Whichever match she slips on, taking it back leaves the run just as it was. So she's asked the
// same question, and her results are what they'd have been.
pub proof fn a_slip_leaves_no_trace(run: PlateRun, slip: Notch) {
  require run.question() is not none
  claim identical(slipped_and_taken_back(run, slip), run)
}

spec fn slipped_and_taken_back(run: PlateRun, slip: Notch) -> PlateRun {
  var later = run
  later.apply(:submit(slip))
  later.apply(:take_back)
  later
}
