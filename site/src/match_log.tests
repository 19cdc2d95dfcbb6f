import test_tabs { css, open_tab }
import ./reader { adjust, fill, open_screen }

test "the table and its download have each match as it was painted" with test_tabs {
  tab = open_tab("/")
  open_screen(tab, "Warm and cool")
  paints = [12, -8, 0, 1, -3, 5].map(miss => {
    adjust(tab, :warm_and_cool, miss)
    pair = "{fill(tab, ".left-patch")[..7]} {fill(tab, ".right-patch")[..7]}"
    tab.click("They look the same")
    pair
  })

  tab.type("Bridge", "100")
  open_screen(tab, "Your results")
  tab.click("Every match, with its colors")
  expect tab.texts(css("tbody tr")) == [
    "Warm and cool 1 on blue {paints[0]} 12 steps yellower",
    "Warm and cool 2 on yellow {paints[1]} 8 steps bluer",
    "Warm and cool 3 on blue {paints[2]} exactly right",
    "Warm and cool 4 on yellow {paints[3]} 1 step yellower",
    "Warm and cool 5 on blue {paints[4]} 3 steps bluer",
    "Warm and cool 6 on yellow {paints[5]} 5 steps yellower",
  ]

  tab.click("Download as CSV")
  text = tab.downloads()[0].text()
  lines = text.lines()
  expect lines.size == 7 and lines[0] == "plate,number,place,reference,yours,steps,difference"
  expect lines[2] == "Warm and cool,2,on yellow,{paints[1].replace(" ", ",")},-8,8 steps bluer"
}
