import ./samples { deal_measurement, matches_missing_by }

fn finding_for(plate: Plate, misses: [Int]) -> Finding {
  Finding.of_plate(plate, matches_missing_by(misses))
}

expect finding_for(:first_look, [30]).headline == "Yours is 30 steps lighter."
expect finding_for(:first_look, [30]).conclusion.contains("it shows nothing about your eye yet")
expect finding_for(:first_look, [-1]).headline == "Yours is 1 step darker."
expect finding_for(:first_look, [0]).account == "The bridge joins your patch without a seam."

test "an effect is explained with the reader's own matches" {
  found = finding_for(:warm_and_cool, [12, -8, 10, -14, 11, -11])
  expect found.headline == "The hues moved you 11.0 steps."
  expect found.account
    == "With the reference on blue, your matches were 12 steps yellower, 10 steps yellower and "
      + "11 steps yellower. With it on yellow, they were 8 steps bluer, 14 steps bluer and "
      + "11 steps bluer."
  expect found.conclusion.starts_with("To you, the same paint looked yellower on blue. A ground")
}

test "a reversed effect isn't given the textbook's explanation" {
  found = finding_for(:shadow, [-5, 5, -6, 4, -4, 6])
  expect found.headline == "The shadow moved you 5.0 steps, the unusual way."
  expect found.conclusion
    == "To you, the same paint looked darker in the shadow. That's the opposite of the checker "
      + "shadow illusion. It can come of knowing the trick, and correcting too far."
}

test "each way of showing no effect gets its own reason" {
  for (misses, reason) in [
    ([0, 0, 0, 0, 0, 0], "You have no bias and no scatter."),
    ([-9, -7, -8, -9, -8, -8], "You went darker whichever way round"),
    ([9, 7, 8, 9, 8, 8], "You went lighter whichever way round"),
    ([9, 0, 8, 9, 7, 9], "Your bias is no larger than your scatter. You leaned lighter"),
    ([0, -7, -9, -9, -9, -8], "Your bias is no larger than your scatter. You leaned darker"),
    ([20, 6, -3, -9, 4, -6], "Your bias is no larger than your scatter, so it could be just shaky"),
  ] {
    found = finding_for(:stripes, misses)
    expect found.headline == "No effect to claim here." and found.conclusion.starts_with(reason)
  }
}

test "a reader whose repeats agree exactly isn't called shaky" {
  for usual in [-20, -1, 0, 1, 20] {
    for swapped in [-20, -1, 0, 1, 20] {
      found = finding_for(:shadow, [usual, swapped, usual, swapped, usual, swapped])
      expect not found.conclusion.contains("shaky")
      expect (found.headline == "No effect to claim here.") == (usual == swapped)
    }
  }
}

test "one wild miss isn't called a habit" {
  expect finding_for(:shadow, [1, 1, 40, 1, 1, 1]).conclusion.contains("shaky")
}

test "a finding of no effect tells of the matches, and adds nothing" {
  for (plate, usual, swapped, effect) in [
    (Plate.light_and_dark, "on the dark ground", "on the light ground", "lightness contrast"),
    (Plate.stripes, "between light stripes", "between dark stripes", "White's illusion"),
    (Plate.shadow, "in the shadow", "in the light", "the checker shadow illusion"),
  ] {
    // The bias and the scatter are both 2.
    expect finding_for(plate, [4, -4, 2, -2, 0, 0]) == Finding {
      headline: "No effect to claim here.",
      account: "With the reference {usual}, your matches were 4 steps lighter, 2 steps lighter and "
        + "exactly right. With it {swapped}, they were 4 steps darker, 2 steps darker and "
        + "exactly right.",
      conclusion: "Your bias is no larger than your scatter, so it could be just shaky matching. "
        + "This plate looks for {effect}, and these six matches don't show it.",
    }
  }
}

test "a close call is shown to enough places" {
  tally = Tally { pulls: [-1, 6, -2, 1, -2, 4] }
  expect figures(tally) == Figures { bias: "1.0", scatter: "1.8" }
  close = Tally { pulls: [7, 5, 8, 8, 0, -1] }
  expect figures(close) == Figures { bias: "4.50", scatter: "4.47" }
  closer = Tally { pulls: [-19, 99, 67, 40, 79, 20] }
  expect figures(closer) == Figures { bias: "47.6667", scatter: "47.6672" }
}

test "a reader who compares the two figures reaches the page's verdict" (tally: Tally) {
  shown = figures(tally)
  [bias, scatter] = [shown.bias, shown.scatter].filter_map(it => it.to_float())
    else panic("a figure isn't a number")
  expect (bias > scatter) == (tally.verdict() != :no_claim)
}

fn finding_for_ochre(misses: [Int]) -> Finding {
  var measurement = deal_measurement("#b98a3e")
  while measurement.question() is some(asked) {
    measurement.apply(:submit(50 - asked.lowest + misses[asked.index]))
  }

  Finding.of_measurement(measurement)
}

test "a study's effect has no usual way and no named illusion" {
  expect finding_for_ochre([-9, 7, -8, 8, -7, 9]) == Finding {
    headline: "Your colors moved you 8.0 steps.",
    account: "With the reference on #2f7fa6, your matches were 9 steps darker, 8 steps darker and "
      + "7 steps darker. With it on #f7a41d, they were 7 steps lighter, 8 steps lighter and "
      + "9 steps lighter.",
    conclusion: "To you, the same paint looked darker on #2f7fa6.",
  }

  expect finding_for_ochre([9, -7, 8, -8, 7, -9]).conclusion
    == "To you, the same paint looked lighter on #2f7fa6."
}

test "a study with no effect gets the same blame as a plate" {
  for misses in [[0, 0, 0, 0, 0, 0], [9, 7, 8, 9, 8, 8], [9, 0, 8, 9, 7, 9], [4, -4, 2, -2, 0, 0]] {
    on_a_plate = finding_for(:shadow, misses)
    (blame, _) = on_a_plate.conclusion.cut_text(" This plate")
    found = finding_for_ochre(misses)
    expect found.headline == "No effect to claim here."
    expect found.conclusion == "{blame} Nothing is claimed for this company."
  }
}
