import test_tabs { css, open_tab }
import ./reader { measure }

expect extent_of([]) == 10
expect extent_of([Tally { pulls: [9, 9, -9, -9, 9, 9] }]) == 20
expect extent_of([Tally { pulls: [1, -31, 0, 2, 0, 1] }]) == 40

// The pulls are 12, 8, -2, 14, 6 and 10. Their mean is 8, and the scatter is √(88 / 3), or 5.42.
test "the chart draws each match, the bias and the scatter to one scale" with test_tabs {
  tab = open_tab("/")
  measure(tab, :light_and_dark, [12, -8, -2, -14, 6, -10])
  expect tab.texts(css(".ticks span"))
    == ["20 steps the other way", "true", "20 steps the usual way"]
  for index, place in ["80%", "70%", "45%", "85%", "65%", "75%"] {
    expect tab.attribute(css(".dot:nth-of-type({index + 1})"), "cx") == place
  }

  expect tab.count(css(".dot.swapped:nth-of-type(even)")) == 3
  expect tab.attribute(css(".bias"), "x2") == "70%"
  expect tab.attribute(css(".band"), "x") == "36.5%"
  expect tab.attribute(css(".band"), "width") == "27%"
  expect tab.texts(css(".bias-key, .band-key")) == ["Bias 8.0", "Scatter 5.4"]
  expect tab.name_of(css(".chart svg"))
    == "Six matches, with a bias of 8.0 steps, a scatter of 5.4 and a lean of 2.7 darker"
}
