import random
import ./samples { matches_missing_by }

fn tally_for(misses: [Int]) -> Tally {
  Tally.of(matches_missing_by(misses)) else panic("a tally needs six misses")
}

test "misses that turn round with the surroundings are an effect" {
  tally = tally_for([12, -8, 10, -14, 11, -11])
  expect tally.pulls == [12, 8, 10, 14, 11, 11]
  expect tally.bias() == 11.0 and tally.scatter().is_near(2.236, 0.001)
  expect tally.verdict() == :usual_effect
  expect tally_for([-12, 8, -10, 14, -11, 11]).verdict() == :reverse_effect
}

test "a habit, a true eye and one wild miss are not effects" {
  expect tally_for([15, 15, 15, 15, 15, 15]).verdict() == :no_claim
  expect tally_for([0, 0, 0, 0, 0, 0]).verdict() == :no_claim
  expect tally_for([40, -1, 1, -1, 1, -1]).verdict() == :no_claim
}

test "a bias that only equals the scatter isn't enough" {
  tally = tally_for([4, -4, 2, -2, 0, 0])
  expect tally.bias() == 2.0 and tally.scatter() == 2.0
  expect tally.verdict() == :no_claim
  expect tally_for([5, -4, 3, -2, 1, 0]).verdict() == :usual_effect
}

test "a lean that only equals the scatter isn't steady" {
  expect not tally_for([4, 4, 2, 2, 0, 0]).has_steady_lean()
  expect tally_for([5, 4, 3, 2, 1, 0]).has_steady_lean()
}

test "the figures follow their definitions, and agree with the verdict" (tally: Tally) {
  misses = tally.misses().map(it => F64(it))
  (usual, swapped) = ([misses[0], misses[2], misses[4]], [misses[1], misses[3], misses[5]])
  squares = [usual, swapped].sum(three => three.sum(it => (it - three.sum() / 3.0).powi(2)))
  expect tally.bias() == (usual.sum() - swapped.sum()) / 6.0
  expect tally.lean() == (usual.sum() + swapped.sum()) / 6.0
  expect tally.scatter().is_near((squares / 4.0).sqrt(), 1e-9)
  expect (tally.verdict() != :no_claim) == (tally.bias().abs() > tally.scatter())
  expect tally.has_steady_lean() == (tally.lean().abs() > tally.scatter())
}

test "chance passes about one time in 14, as the page says" {
  var rng = random.new(1), passes = 0
  for _ in 0..14_000 {
    // Four dice make a guess that's near enough to a bell curve.
    guesses = List.filled_by(6, _ => List.filled_by(4, _ => rng.between(-10, 10)).sum())
    if tally_for(guesses).verdict() != :no_claim { passes += 1 }
  }

  expect 900 <= passes <= 1100
}
