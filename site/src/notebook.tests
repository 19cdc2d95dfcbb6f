test "a match that's submitted twice counts once" {
  var notebook = Notebook(1)
  seen = copy notebook.run(:stripes)
  notebook.submit(seen, 30)
  notebook.submit(seen, 40)
  expect notebook.run(:stripes).submitted == [30]
}

test "a plate is finished by its bridge, until it's dealt again" {
  var notebook = Notebook(1)
  for plate in Plate.all {
    for _ in 0..plate.match_count { notebook.submit(copy notebook.run(plate), 30) }
    expect notebook.first_unfinished() == plate
    notebook.lay_bridge(plate)
  }

  expect notebook.first_unfinished() is none
  notebook.deal_again(:stripes, 2)
  expect notebook.first_unfinished() == Plate.stripes
  expect notebook.run(:stripes).submitted.is_empty()
}
