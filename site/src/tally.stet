// Separates steady bias from shaky matching. The verdict is reached in whole numbers, so that no
// rounding can tip it.
import ./measurement { Measurement }
import ./plate_run { PlateRun }
import ./run { Match }

// A miss, counted as positive if it went the way that the surroundings usually push.
pub type Pull = Int where -100 <= it <= 100

// Swapping the surroundings turns their push round, and leaves a habit or an uneven screen as it
// was. So with the swapped misses negated, the push adds up and the rest cancels.
pub fn pull(made: Match) -> Pull {
  claim result
    == if made.is_swapped { made.reference - made.chosen } else { made.chosen - made.reference }

  if made.is_swapped { -made.miss() } else { made.miss() }
}

// The pulls of a match that was made six times. The second, fourth and sixth were swapped.
pub data Tally { pulls: [Pull; 6] }

pub type Verdict = usual_effect | reverse_effect | no_claim

// A match that wasn't repeated has no scatter, and so gets no tally and no verdict.
pub fn Tally.of(matches: [Match]) -> Tally? {
  claim (result is none) == (matches.size != 6)
  claim if result is some(tally) {
    every i in 0..6 { tally.pulls[i] == pull(matches[i]) }
  }

  [a, b, c, d, e, f] = matches else return none
  Tally { pulls: [pull(a), pull(b), pull(c), pull(d), pull(e), pull(f)] }
}

pub fn Tally.of_measurement(measurement: Measurement) -> Tally {
  require measurement.is_complete()
  claim every i, made in measurement.matches() {
    result.misses()[i] == made.chosen - made.reference
  }

  Tally.of(measurement.matches()) else panic("a complete measurement has six matches")
}

pub fn Tally.misses(self) -> [Int; 6] {
  [@pulls[0], -@pulls[1], @pulls[2], -@pulls[3], @pulls[4], -@pulls[5]]
}

// The mean of the pulls.
pub fn Tally.bias(self) -> F64 { F64(@pulls.sum()) / 6.0 }

// The mean of the misses, with nothing negated.
pub fn Tally.lean(self) -> F64 { F64(@misses().sum()) / 6.0 }

// How much repeats of the same picture disagree: the two arrangements' pooled standard deviation.
pub fn Tally.scatter(self) -> F64 { (F64(@twelve_variances()) / 12.0).sqrt() }

pub fn Tally.verdict(self) -> Verdict {
  claim (result != :no_claim) == mean_exceeds_scatter(@pulls.sum(), @misses())

  total = @pulls.sum()
  if not @clears_scatter(total) { return :no_claim }
  if total > 0 { :usual_effect } else { :reverse_effect }
}

pub fn Tally.has_steady_lean(self) -> Bool {
  claim result == mean_exceeds_scatter(@misses().sum(), @misses())

  // A reader who repeats herself exactly isn't shaky, so any lean that she has is steady.
  claim if @pulls[0] == @pulls[2] == @pulls[4] and @pulls[1] == @pulls[3] == @pulls[5] {
    result == (@pulls[0] != @pulls[1])
  }

  @clears_scatter(@misses().sum())
}

// This compares the squares of a mean, `total / 6`, and the scatter, each multiplied by 36.
fn Tally.clears_scatter(self, total: Int) -> Bool { total * total > 3 * @twelve_variances() }

fn Tally.twelve_variances(self) -> Int {
  squared_gaps(@pulls[0], @pulls[2], @pulls[4]) + squared_gaps(@pulls[1], @pulls[3], @pulls[5])
}

fn squared_gaps(a: Pull, b: Pull, c: Pull) -> Int {
  (a - b) * (a - b) + (b - c) * (b - c) + (c - a) * (c - a)
}

// From the slider to the tally: its misses are the reader's own, in the order that she made them.
pub proof fn a_tally_has_the_misses_that_were_made(run: PlateRun) {
  spec made = run.matches()
  claim if Tally.of(made) is some(tally) {
    every i in 0..6 { tally.misses()[i] == made[i].chosen - made[i].reference }
  }
}

// A habit, or an uneven screen, adds the same amount to all six misses. That moves their mean by
// just as much, and can neither make an effect nor hide one.
pub proof fn a_habit_changes_only_the_lean(tally: Tally, shifted: Tally, amount: Int) {
  require every i in 0..6 { shifted.misses()[i] == tally.misses()[i] + amount }
  claim shifted.misses().sum() == tally.misses().sum() + 6 * amount
  claim identical(shifted.bias(), tally.bias()) and identical(shifted.scatter(), tally.scatter())
  claim shifted.verdict() == tally.verdict()
}

// Repeats that agree exactly have a total that's a multiple of 3, and any others have too much
// scatter for a smaller one.
pub proof fn an_effect_is_at_least_half_a_step(tally: Tally) {
  claim if tally.verdict() != :no_claim { tally.pulls.sum().abs() >= 3 }

  unequal_pulls_have_gaps(tally.pulls[0], tally.pulls[2], tally.pulls[4])
  unequal_pulls_have_gaps(tally.pulls[1], tally.pulls[3], tally.pulls[5])
}

proof fn unequal_pulls_have_gaps(a: Pull, b: Pull, c: Pull) {
  claim squared_gaps(a, b, c) >= if a == b == c { 0 } else { 2 }
}

// The definition, in sixths of a step, in which a mean of six is their total. Scatter² is a quarter
// of the sum of each miss's squared distance from the mean of its own arrangement.
pub spec fn mean_exceeds_scatter(mean: Int, misses: [Int; 6]) -> Bool {
  usual = squared_distances(misses[0], misses[2], misses[4])
  swapped = squared_distances(misses[1], misses[3], misses[5])
  4 * square(mean) > usual + swapped
}

spec fn squared_distances(a: Int, b: Int, c: Int) -> Int {
  mean = 2 * (a + b + c)
  square(6 * a - mean) + square(6 * b - mean) + square(6 * c - mean)
}

spec fn square(n: Int) -> Int { n * n }
