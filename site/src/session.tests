import test_tabs { css, open_tab }
import ./reader { adjust, fill, measure, open_screen, submit_misses }

with test_tabs

test "a reload keeps the results, the reference and the reader's place" {
  tab = open_tab("/")
  measure(tab, :first_look, [8])
  submit_misses(tab, :light_and_dark, [12, -8])
  reference = fill(tab, ".left-patch")
  tab.reload()
  expect tab.is_visible("Match 3 of 4.") and fill(tab, ".left-patch") == reference
  submit_misses(tab, :light_and_dark, [10, -14])
  tab.reload()
  expect tab.texts(css("h2")) == ["They look the same. Are they?"]
  tab.type("Bridge", "100")
  expect tab.texts(css("h2")) == ["The grounds moved you 11.0 steps."]
  open_screen(tab, "First look")
  expect tab.is_visible("Yours is 8 steps lighter.") and tab.value("Bridge") == "100"
}

test "a match in one tab starts the other's slider over" {
  (one, other) = (open_tab("/"), open_tab("/"))
  open_screen(other, "Shadow")
  adjust(other, :shadow, 20)
  submit_misses(one, :shadow, [4])
  expect other.is_visible("Match 2 of 4.") and other.is_disabled("They look the same")
  submit_misses(other, :shadow, [-4, 6])
  measure(one, :shadow, [-6])
  expect other.texts(css("h2")) == ["The shadow moved you 5.0 steps."]
}

test "a plate that's dealt again in one tab is sealed in the other" {
  (one, other) = (open_tab("/"), open_tab("/"))
  measure(one, :first_look, [8])
  other.click("Try again")
  other.click("Erase and try again")
  expect one.count(css(".bridge, .rgb")) == 0 and one.is_visible("Your patch")
}

test "saved text that has a bridge before its matches is refused" {
  tab = open_tab("/")
  submit_misses(tab, :stripes, [5])
  saved = tab.stored(:local, "notebook") else panic("nothing was saved")
  tab.store(:local, "notebook", saved.replace(`"is_bridged":false`, `"is_bridged":true`))
  tab.reload()
  open_screen(tab, "Stripes")
  expect tab.is_visible("Match 1 of 4.")
}

test "a browser that can't save still measures" {
  tab = open_tab("/")
  tab.set_storage_full(true)
  measure(tab, :shadow, [4, -4, 6, -6])
  expect tab.texts(css("h2")) == ["The shadow moved you 5.0 steps."]
}
