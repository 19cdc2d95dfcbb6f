test "a match that's submitted twice counts once" {
  var notebook = Notebook(1)
  seen = copy notebook.run(:stripes)
  notebook.submit(seen, 30)
  notebook.submit(seen, 40)
  expect notebook.run(:stripes).progress().submitted == [30]
}

test "taking back goes one match at a time, and leaves the notebook as it was before each" {
  var notebook = Notebook(1), earlier = List<Notebook>()
  notebook.submit(copy notebook.run(:stripes), 30)
  for notch in [10, 76, 0, 40, 40, 25] {
    earlier.push(notebook)
    notebook.submit(copy notebook.run(:shadow), notch)
  }

  for expected in reverse earlier {
    // The second press is from a tab that has fallen behind.
    seen = copy notebook.run(:shadow)
    for _ in 0..2 { notebook.take_back(seen) }
    expect notebook == expected
  }

  notebook.take_back(copy notebook.run(:shadow))
  expect notebook == earlier[0]
}

test "a plate is finished by its bridge, until it's dealt again" {
  var notebook = Notebook(1)
  for plate in Plate.all {
    for _ in 0..plate.match_count { notebook.submit(copy notebook.run(plate), 30) }
    expect notebook.first_unfinished() == plate
    notebook.lay_bridge(plate)
  }

  expect notebook.first_unfinished() is none
  notebook.deal_again(copy notebook.run(:stripes), 2)
  expect notebook.first_unfinished() == Plate.stripes
  expect notebook.run(:stripes).progress().submitted.is_empty()
}

test "the answer to one gray plate isn't the answer to the other" {
  notebooks = List.filled_by(180, seed => Notebook(seed))
  alike = notebooks.count(
    it => it.run(:light_and_dark).reference_color() == it.run(:shadow).reference_color()
  )
  expect alike <= 40  // Chance gives about 20.
}

// The page saved this before runs shared a Progress. It has a run at every stage.
const saved_notebook = [
  `{"runs":[{"plate":"first_look","reference":47,"trials":[{"lowest":2,"start":6}],`,
  `"submitted":[53],"is_bridged":true,"is_bridge_unseen":false},{"plate":"light_and_dark",`,
  `"reference":53,"trials":[{"lowest":5,"start":4},{"lowest":2,"start":8},{"lowest":12,`,
  `"start":66},{"lowest":10,"start":71},{"lowest":23,"start":6},{"lowest":0,"start":5}],`,
  `"submitted":[60,43],"is_bridged":false,"is_bridge_unseen":false},{"plate":"warm_and_cool",`,
  `"reference":49,"trials":[{"lowest":24,"start":12},{"lowest":17,"start":2},{"lowest":7,`,
  `"start":71},{"lowest":13,"start":69},{"lowest":21,"start":4},{"lowest":16,"start":9}],`,
  `"submitted":[],"is_bridged":false,"is_bridge_unseen":false},{"plate":"stripes","reference":46,`,
  `"trials":[{"lowest":24,"start":6},{"lowest":2,"start":11},{"lowest":14,"start":68},`,
  `{"lowest":12,"start":67},{"lowest":21,"start":3},{"lowest":22,"start":3}],`,
  `"submitted":[31,37,40,26,32,38],"is_bridged":false,"is_bridge_unseen":true},{"plate":"shadow",`,
  `"reference":53,"trials":[{"lowest":2,"start":7},{"lowest":18,"start":11},{"lowest":5,`,
  `"start":67},{"lowest":0,"start":66},{"lowest":1,"start":5},{"lowest":10,"start":6}],`,
  `"submitted":[66,22,58,39,66,31],"is_bridged":false,"is_bridge_unseen":false}]}`,
].join("")

test "a saved notebook is read as it was, and written back unchanged" {
  notebook = json.decode<Notebook>(saved_notebook)
  expect notebook.runs.map(it => it.progress().submitted.size) == [1, 2, 0, 6, 6]
  expect notebook.runs.map(it => it.progress().is_bridged) == [true, false, false, false, false]
  expect notebook.runs.map(it => it.can_take_back()) == [false, true, false, true, false]
  expect notebook.run(:shadow).matches().map(it => it.miss()) == [15, -13, 10, -14, 14, -12]
  expect json.encode(notebook) == saved_notebook
}
