fn deal(plate: Plate, seed: Int) -> PlateRun {
  var rng = random.new(seed)
  PlateRun(plate, edit rng)
}

test "the matches come out together, once the last is in" {
  trials = [0, 10, 20, 24, 5, 15].map(lowest => Trial { lowest, start: 5 })
  var run = PlateRun { plate: :stripes, reference: 50, trials }
  for notch in [60, 31, 76, 0, 45, 33] {
    run.apply(:lay_bridge)
    expect run.matches().is_empty() and not run.progress().is_bridged
    run.apply(:submit(notch))
  }

  expect run.matches().map(it => it.miss()) == [10, -9, 46, -26, 0, -2]
  expect run.matches().map(it => it.is_swapped) == [false, true, false, true, false, true]
  expect run.matches().map(it => it.is_at_end) == [false, false, true, true, false, false]
  run.apply(:lay_bridge)
  expect run.progress().is_bridged
}

test "what's recorded is the level that was on show" (plate: Plate, seed: Int, notch: Notch) {
  var run = deal(plate, seed), shown = List<Int>()
  while run.question() is some(question) {
    shown.push(question.level_at(notch))
    run.apply(:submit(notch))
  }

  expect run.matches().map(it => Int(it.chosen)) == shown
}

test "a slider starts well off the answer, and goes far past it both ways" (
  plate: Plate,
  seed: Int,
) {
  run = deal(plate, seed)
  for index, trial in run.trials {
    gap = trial.lowest + trial.start - run.reference
    expect if index is 2 | 3 { gap >= 10 } else { gap <= -10 }
    expect trial.lowest <= run.reference - 22 and trial.lowest + last_notch >= run.reference + 22
  }
}

test "the answer has no usual place on the slider" {
  places = List.filled_by(400, seed => {
    run = deal(:shadow, seed)
    run.reference - run.trials[0].lowest
  })

  expect Set.of(places).size >= 28
  expect places.all(place => places.count(other => other == place) <= 32)
}

test "where a slider starts, or what it covers, rules out no reference" {
  runs = List.filled_by(4000, seed => deal(:shadow, seed))
  for index in 0..6 {
    // There are 9 references, 11 starts and 25 stretches.
    expect Set.of(runs.map(run => (run.reference, run.trials[index].start))).size == 9 * 11
    expect Set.of(runs.map(run => (run.reference, run.trials[index].lowest))).size == 9 * 25
  }
}

test "the answer seldom has the same place on two of a plate's sliders" {
  runs = List.filled_by(400, seed => deal(:shadow, seed))
  for later in 1..6 {
    for earlier in 0..later {
      // Chance gives about 16.
      expect runs.count(run => run.trials[earlier].lowest == run.trials[later].lowest) <= 32
    }
  }
}
