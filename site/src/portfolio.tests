import ./samples { deal_measurement }

fn open_measurement(portfolio: Portfolio) -> Measurement {
  portfolio.open else panic("nothing is open")
}

fn finish(edit portfolio: Portfolio, paint: Str) {
  portfolio.begin(deal_measurement(paint))
  for _ in 0..6 { portfolio.submit(open_measurement(portfolio), 30) }

  portfolio.lay_bridge(open_measurement(portfolio))
}

test "a match or a bridge that comes twice counts once, and an early bridge not at all" {
  var portfolio = Portfolio()
  portfolio.begin(deal_measurement("#b98a3e"))
  for _ in 0..6 {
    seen = open_measurement(portfolio)
    portfolio.lay_bridge(seen)
    for notch in [30, 31] { portfolio.submit(seen, notch) }
    expect portfolio.kept.is_empty()
  }

  complete = open_measurement(portfolio)
  portfolio.lay_bridge(complete)
  portfolio.lay_bridge(complete)
  portfolio.lay_bridge(open_measurement(portfolio))
  expect portfolio.kept.size == 1
    and portfolio.kept[0].run.progress().submitted == [30, 30, 30, 30, 30, 30]
}

test "taking back goes one match at a time, and leaves the portfolio as it was before each" {
  var portfolio = Portfolio(), earlier = List<Portfolio>()
  finish(edit portfolio, "#93a061")
  portfolio.close(open_measurement(portfolio))
  portfolio.begin(deal_measurement("#b98a3e"))
  for notch in [10, 44, 0, 30, 30, 25] {
    earlier.push(portfolio)
    portfolio.submit(open_measurement(portfolio), notch)
  }

  for expected in reverse earlier {
    // The second press is from a tab that has fallen behind.
    seen = open_measurement(portfolio)
    for _ in 0..2 { portfolio.take_back(seen) }
    expect portfolio == expected
  }

  portfolio.take_back(open_measurement(portfolio))
  expect portfolio == earlier[0]
}

test "a tab that has fallen behind can't replace, close or abandon a newer measurement" {
  var portfolio = Portfolio()
  finish(edit portfolio, "#b98a3e")
  stale = open_measurement(portfolio)
  portfolio.close(stale)
  portfolio.begin(deal_measurement("#93a061"))
  portfolio.begin(deal_measurement("#b98a3e"))
  portfolio.close(stale)
  portfolio.abandon(deal_measurement("#b98a3e"))
  expect portfolio.open == deal_measurement("#93a061")
}

test "removing the latest study closes it, and doesn't free its number" {
  var portfolio = Portfolio()
  finish(edit portfolio, "#b98a3e")
  portfolio.remove(copy portfolio.kept[0])
  expect portfolio.open is none
  finish(edit portfolio, "#93a061")
  expect portfolio.kept.map(it => it.title()) == ["Study 2"]
}

test "removing a study spares another that has its number since starting over" {
  var earlier = Portfolio(), later = Portfolio()
  finish(edit earlier, "#b98a3e")
  finish(edit later, "#93a061")
  later.remove(earlier.kept[0])
  expect later.kept.size == 1 and later.open is not none
}

// The page saved this before runs shared a Progress.
const saved_portfolio = [
  `{"open":{"scene":{"layout":"grounds","first":"#3a1a5c","second":"#d9c3cf"},"paint":"#94689c",`,
  `"axis":"green_to_red","sliders":[{"below":32,"above":40,"start":6},{"below":50,"above":22,`,
  `"start":6},{"below":25,"above":47,"start":64},{"below":44,"above":28,"start":70},{"below":34,`,
  `"above":38,"start":7},{"below":41,"above":31,"start":3}],"submitted":[25,56,18,50,27,47],`,
  `"is_bridged":false,"is_bridge_unseen":true},"kept":[{"number":1,`,
  `"run":{"scene":{"layout":"grounds","first":"#2f7fa6","second":"#f7a41d"},"paint":"#b98a3e",`,
  `"axis":"lightness","sliders":[{"below":31,"above":33,"start":5},{"below":41,"above":27,`,
  `"start":3},{"below":27,"above":33,"start":48},{"below":34,"above":32,"start":56},{"below":28,`,
  `"above":36,"start":10},{"below":35,"above":27,"start":8}],"submitted":[40,34,35,26,35,26],`,
  `"is_bridged":true,"is_bridge_unseen":false}}],"next_number":2}`,
].join("")

test "a saved portfolio is read as it was, and written back unchanged" {
  portfolio = json.decode<Portfolio>(saved_portfolio)
  expect open_measurement(portfolio).can_take_back()
  expect open_measurement(portfolio).matches().map(it => it.miss()) == [-7, 6, -7, 6, -7, 6]
  expect portfolio.kept[0].run.matches().map(it => it.miss()) == [9, -7, 8, -8, 7, -9]
  expect json.encode(portfolio) == saved_portfolio
}
