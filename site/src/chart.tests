import test_tabs { css, open_tab }
import ./reader { measure }

expect extent_of([]) == 10
expect extent_of([Tally { first: 9, second: -9, third: 9, fourth: -9 }]) == 20
expect extent_of([Tally { first: 1, second: -31, third: 0, fourth: 2 }]) == 40

// The pulls are 12, 8, -2 and 14. Their mean is 8, and their deviation is √(152 / 3), or 7.12.
test "the chart draws each match, the bias and the scatter to one scale" with test_tabs {
  tab = open_tab("/")
  measure(tab, :light_and_dark, [12, -8, -2, -14])
  expect tab.texts(css(".ticks span")) == ["20 the other way", "true", "the usual way 20"]
  for index, place in ["80%", "70%", "45%", "85%"] {
    expect tab.attribute(css(".dot:nth-of-type({index + 1})"), "cx") == place
  }

  expect tab.count(css(".dot.swapped:nth-of-type(even)")) == 2
  expect tab.attribute(css(".bias"), "x2") == "70%"
  expect tab.attribute(css(".band"), "x") == "32.2%"
  expect tab.attribute(css(".band"), "width") == "35.6%"
  expect tab.texts(css(".bias-key, .band-key")) == ["Bias 8.0", "Scatter 7.1"]
}
