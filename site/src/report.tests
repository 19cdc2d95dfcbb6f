// A plate with this bias, and a scatter of exactly 2.
fn biased(plate: Plate, bias: Int) -> PlateResult {
  tally = Tally { pulls: [bias - 2, bias - 2, bias, bias, bias + 2, bias + 2] }
  PlateResult { plate, tally }
}

test "biases that only reach their scatter are summed up as nothing" {
  measured = [
    biased(:light_and_dark, 2), biased(:warm_and_cool, -2), biased(:stripes, 0), biased(:shadow, 1),
  ]
  expect headline(measured, each(false, true)) == "Your matches don't show that you were fooled."
  expect summary(measured)
    == "On “Light and dark”, “Warm and cool”, “Stripes” and “Shadow” your bias was no larger than "
      + "your scatter, so nothing is claimed there."
}

test "a lone effect isn't called the furthest" {
  measured = [biased(:light_and_dark, 2), biased(:stripes, 3), biased(:shadow, 0)]
  expect headline(measured, each(false, true)) == "The surroundings fooled you on 1 of 3 plates."
  expect summary(measured)
    == "The stripes moved you 3.0 steps, against a scatter of 2.0. On “Light and dark” and "
      + "“Shadow” your bias was no larger than your scatter, so nothing is claimed there."
}

test "a reversed effect is ranked by its size" {
  measured = [biased(:light_and_dark, 5), biased(:warm_and_cool, -9), biased(:shadow, 8)]
  expect summary(measured) == "The hues moved you furthest: 9.0 steps, against a scatter of 2.0."
}

test "a tie names the earlier plate, and doesn't call it the furthest" {
  measured = [biased(:light_and_dark, 5), biased(:warm_and_cool, -9), biased(:shadow, 9)]
  expect summary(measured) == "The hues moved you 9.0 steps, against a scatter of 2.0."
}

expect summary([])
  == "Make a plate's six matches and drag its bridge, and your results will gather here."
