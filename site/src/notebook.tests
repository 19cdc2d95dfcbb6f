test "a match that's submitted twice counts once" {
  var notebook = Notebook(1)
  seen = copy notebook.run(:stripes)
  notebook.submit(seen, 30)
  notebook.submit(seen, 40)
  expect notebook.run(:stripes).submitted == [30]
}

test "taking back goes one match at a time, and leaves the notebook as it was before each" {
  var notebook = Notebook(1), earlier = List<Notebook>()
  notebook.submit(copy notebook.run(:stripes), 30)
  for notch in [10, 76, 0, 40, 40, 25] {
    earlier.push(notebook)
    notebook.submit(copy notebook.run(:shadow), notch)
  }

  for expected in reverse earlier {
    // The second press is from a tab that has fallen behind.
    seen = copy notebook.run(:shadow)
    for _ in 0..2 { notebook.take_back(seen) }
    expect notebook == expected
  }

  notebook.take_back(copy notebook.run(:shadow))
  expect notebook == earlier[0]
}

test "a plate is finished by its bridge, until it's dealt again" {
  var notebook = Notebook(1)
  for plate in Plate.all {
    for _ in 0..plate.match_count { notebook.submit(copy notebook.run(plate), 30) }
    expect notebook.first_unfinished() == plate
    notebook.lay_bridge(plate)
  }

  expect notebook.first_unfinished() is none
  notebook.deal_again(copy notebook.run(:stripes), 2)
  expect notebook.first_unfinished() == Plate.stripes
  expect notebook.run(:stripes).submitted.is_empty()
}

test "the answer to one gray plate isn't the answer to the other" {
  notebooks = List.filled_by(180, seed => Notebook(seed))
  alike = notebooks.count(
    it => it.run(:light_and_dark).reference_color() == it.run(:shadow).reference_color()
  )
  expect alike <= 40  // Chance gives about 20.
}
