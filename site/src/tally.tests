// The tally of a reader who missed a reference of 50 by these amounts.
fn missing_by(misses: [Int]) -> Tally {
  matches = List.filled_by(misses.size, i => Match {
    reference: 50,
    chosen: 50 + misses[i],
    is_swapped: i == 1 or i == 3,
    is_at_end: false,
  })

  Tally.of(matches) else panic("a tally needs four misses")
}

test "misses that turn round with the surroundings are an effect" {
  tally = missing_by([12, -8, 10, -14])
  expect tally.pulls() == [12, 8, 10, 14]
  expect tally.bias() == 11.0 and tally.scatter().is_near(2.582, 0.001)
  expect tally.verdict() == :usual_effect
  expect missing_by([-12, 8, -10, 14]).verdict() == :reverse_effect
}

test "a habit, a true eye and one wild miss are not effects" {
  expect missing_by([15, 15, 15, 15]).verdict() == :no_claim
  expect missing_by([0, 0, 0, 0]).verdict() == :no_claim
  expect missing_by([40, -1, 1, -1]).verdict() == :no_claim
}

test "a bias that only equals the scatter isn't enough" {
  tally = missing_by([3, -3, 3, 1])
  expect tally.bias() == 2.0 and tally.scatter() == 2.0
  expect tally.verdict() == :no_claim
  expect missing_by([3, -3, 3, 0]).verdict() == :usual_effect
}

test "the figures that are shown agree with the verdict" (tally: Tally) {
  mean = F64(tally.pulls().sum()) / 4.0
  variance = tally.pulls().sum(it => (F64(it) - mean).powi(2)) / 3.0
  expect tally.bias() == mean and tally.scatter().is_near(variance.sqrt(), 1e-9)
  expect (tally.verdict() != :no_claim) == (tally.bias().abs() > tally.scatter())
}
