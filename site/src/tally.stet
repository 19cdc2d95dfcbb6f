// Separates steady bias from shaky matching. The verdict is reached in whole numbers, so that no
// rounding can tip it.
import ./run { Match, Run }

// A miss, counted as positive if it went the way that the surroundings usually push.
pub type Pull = Int where -100 <= it <= 100

// Swapping the surroundings turns their push round, and leaves a habit or an uneven screen as it
// was. So with the swapped misses negated, the push adds up and the rest cancels.
pub fn pull(made: Match) -> Pull {
  claim result
    == if made.is_swapped { made.reference - made.chosen } else { made.chosen - made.reference }

  if made.is_swapped { -made.miss() } else { made.miss() }
}

// The pulls of a match that was made four times. The second and the fourth were swapped.
pub data Tally { first: Pull, second: Pull, third: Pull, fourth: Pull }

pub type Verdict = usual_effect | reverse_effect | no_claim

// A match that wasn't repeated has no scatter, and so gets no tally and no verdict.
pub fn Tally.of(matches: [Match]) -> Tally? {
  claim (result is none) == (matches.size != 4)
  claim if result is some(tally) {
    every i in 0..4 { tally.pulls()[i] == pull(matches[i]) }
  }

  [a, b, c, d] = matches else return none
  Tally { first: pull(a), second: pull(b), third: pull(c), fourth: pull(d) }
}

pub fn Tally.pulls(self) -> [Int; 4] { [@first, @second, @third, @fourth] }

pub fn Tally.misses(self) -> [Int; 4] { [@first, -@second, @third, -@fourth] }

// The mean of the pulls.
pub fn Tally.bias(self) -> F64 { F64(@total()) / 4.0 }

// Their sample standard deviation.
pub fn Tally.scatter(self) -> F64 { (F64(@twelve_variances()) / 12.0).sqrt() }

pub fn Tally.verdict(self) -> Verdict {
  claim (result != :no_claim) == bias_exceeds_scatter(self)

  // An effect is never claimed unless it showed in both arrangements of the surroundings. So a
  // reader who always errs to one side, or who is always right, is never told that she was fooled.
  claim if result == :usual_effect { @first + @third > 0 and @second + @fourth > 0 }
  claim if result == :reverse_effect { @first + @third < 0 and @second + @fourth < 0 }

  // This compares the squares of the bias and the scatter, each multiplied by 48.
  total = @total()
  if 3 * total * total <= 4 * @twelve_variances() { return :no_claim }
  if total > 0 { :usual_effect } else { :reverse_effect }
}

// Scatter has two parts: a lean to one side, which sets the two arrangements apart, and shakiness,
// which sets an arrangement's two matches apart.
pub fn Tally.is_mostly_lean(self) -> Bool {
  claim result == scatter_is_mostly_lean(self)

  // A reader who repeats herself exactly isn't shaky, so any scatter that she has is lean.
  claim if @first == @third and @second == @fourth { result == (@first != @second) }

  lean = @first - @second + @third - @fourth
  (usual_gap, swapped_gap) = (@first - @third, @second - @fourth)
  lean * lean > 2 * (usual_gap * usual_gap + swapped_gap * swapped_gap)
}

fn Tally.total(self) -> Int { @first + @second + @third + @fourth }

fn Tally.twelve_variances(self) -> Int {
  squares = @first * @first + @second * @second + @third * @third + @fourth * @fourth
  4 * squares - @total() * @total()
}

// From the slider to the verdict: a reader who never went under the reference, or never over it, is
// shown no effect, however far out she was.
pub proof fn erring_to_one_side_is_no_effect(run: Run) {
  spec made = run.matches()
  claim if Tally.of(made) is some(tally) and tally.verdict() != :no_claim {
    (any it in made { it.chosen > it.reference }) and (any it in made { it.chosen < it.reference })
  }
}

// The textbook's definition, mean² > Σ(x - mean)² / (n - 1), in quarters of a step.
spec fn bias_exceeds_scatter(tally: Tally) -> Bool {
  mean = tally.first + tally.second + tally.third + tally.fourth
  deviations = square(4 * tally.first - mean)
    + square(4 * tally.second - mean)
    + square(4 * tally.third - mean)
    + square(4 * tally.fourth - mean)
  3 * square(mean) > deviations
}

// A reader's lean is her mean miss, with nothing negated. This is true if taking it off every miss
// would leave less than half of the variance. It works in quarters of a step.
pub spec fn scatter_is_mostly_lean(tally: Tally) -> Bool {
  mean = tally.first + tally.second + tally.third + tally.fourth
  lean = tally.first - tally.second + tally.third - tally.fourth
  (a, b) = (4 * tally.first - mean, 4 * tally.second - mean)
  (c, d) = (4 * tally.third - mean, 4 * tally.fourth - mean)
  without_lean = square(a - lean) + square(b + lean) + square(c - lean) + square(d + lean)
  2 * without_lean < square(a) + square(b) + square(c) + square(d)
}

spec fn square(n: Int) -> Int { n * n }
