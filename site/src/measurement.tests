import ./samples { deal_measurement }

test "the matches come out once the sixth is in, each as it was on show" (seed: Int) {
  var measurement = deal_measurement("#b98a3e", seed), shown = List<Int>()
  while measurement.question() is some(question) {
    measurement.apply(:lay_bridge)
    expect measurement.matches().is_empty() and not measurement.progress().is_bridged
    notch = [0, 1, 30, question.last - 1, question.last, question.start][question.index]
    shown.push(question.level_at(notch))
    measurement.apply(:submit(notch))
  }

  expect measurement.matches().map(it => Int(it.chosen)) == shown
  expect measurement.matches().map(it => it.is_swapped) == [false, true, false, true, false, true]
  expect measurement.matches().map(it => it.is_at_end) == [true, false, false, false, true, false]
}

test "a paint with just enough room gets sliders that stay on its scale" (seed: Int) {
  for index, slider in deal_measurement("#313131", seed).sliders {
    expect 15 <= slider.below <= 20 and 22 <= slider.above <= 79
    gap = slider.start - slider.below
    expect if index is 2 | 3 { gap >= 10 } else { gap <= -10 }
  }
}

test "however tight the scale, a slider's length and start leave the answer six places or more" {
  room = Room { less: each(20, 29, 30, 100), more: each(20, 30, 100) }
  var rng = random.new(1), places = Map<(Int, Int), Set<Int>>()
  for index in 0..60_000 {
    slider = deal_slider(index % 6, room, edit rng)
    _ = places.get_or_insert((slider.below + slider.above, slider.start), Set()).add(slider.below)
  }

  expect places.all((_, found) => found.size >= 6)
}
