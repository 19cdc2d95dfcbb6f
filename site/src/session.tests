import test_tabs { css, open_tab }
import ./plate { Plate }
import ./reader {
  adjust, fill, measure, open_screen, open_with_reference, replace_in_saved, submit_misses,
}

with test_tabs

test "a reload keeps the results, the reference and the reader's place" {
  tab = open_tab("/")
  measure(tab, :first_look, [8])
  submit_misses(tab, :light_and_dark, [12, -8])
  reference = fill(tab, ".left-patch")
  tab.reload()
  expect tab.is_visible("Match 3 of 6.") and fill(tab, ".left-patch") == reference
  submit_misses(tab, :light_and_dark, [10, -14, 11, -11])
  tab.reload()
  expect tab.texts(css("h2")) == ["They look the same. Are they?"]
  tab.type("Bridge", "100")
  expect tab.texts(css("h2")) == ["The grounds moved you 11.0 steps."]
  open_screen(tab, "First look")
  expect tab.is_visible("Yours is 8 steps lighter.") and tab.value("Bridge") == "100"
}

test "the first match in one tab swaps the other's surroundings, and keeps its reference" {
  for plate in Plate.all[1..] {
    (one, other) = (open_tab("/", browser: plate.name), open_tab("/", browser: plate.name))
    open_screen(other, plate.title)
    reference = fill(other, ".left-patch")
    submit_misses(one, plate, [4])
    expect other.has_text(css(".progress"), "The reference hasn't changed at all.")
    expect fill(other, ".left-patch") == reference
  }
}

test "a match in one tab starts the other's slider over" {
  (one, other) = (open_tab("/"), open_tab("/"))
  open_screen(other, "Shadow")
  adjust(other, :shadow, 20)
  submit_misses(one, :shadow, [4])
  expect other.is_visible("Match 2 of 6.") and other.is_disabled("They look the same")
  submit_misses(other, :shadow, [-4, 5, -5, 6])
  measure(one, :shadow, [-6])
  expect other.texts(css("h2")) == ["The shadow moved you 5.0 steps."]
}

test "a plate that's dealt again in one tab is sealed in the other" {
  (one, other) = (open_tab("/"), open_tab("/"))
  measure(one, :first_look, [8])
  other.click("Try again")
  other.click("Erase and try again")
  expect one.count(css(".bridge, .rgb")) == 0 and one.is_visible("Your patch")
}

test "a late yes to trying again doesn't erase matches that were made since the question" {
  is_finished = each(false, true)
  (one, other) = (open_tab("/"), open_tab("/"))
  measure(one, :shadow, [9, -9, 9, -9, 9, -9])
  one.click("Try again")
  open_screen(other, "Shadow")
  other.click("Try again")
  other.click("Erase and try again")
  submit_misses(other, :shadow, [4, -4, 5, -5, 6])
  if is_finished { measure(other, :shadow, [-6]) }
  one.click("Erase and try again")
  kept = if is_finished { "The shadow moved you 5.0 steps." } else { "Match 6 of 6." }
  expect one.is_visible(kept) and other.is_visible(kept)
}

test "a tab whose reference has been replaced says so" {
  tab = open_with_reference(50)
  submit_misses(tab, :stripes, [4])
  replace_in_saved(tab, "notebook", `"reference":50`, `"reference":51`)
  expect tab.texts(css(".progress"))
    == ["Match 2 of 6. This plate has been given a new reference since you opened it."]
}

test "a browser that can't save still measures" {
  tab = open_tab("/")
  tab.set_storage_full(true)
  measure(tab, :shadow, [4, -4, 5, -5, 6, -6])
  expect tab.texts(css("h2")) == ["The shadow moved you 5.0 steps."]
}

test "a failed save is reported when the reader has something to lose, and not before" {
  tab = open_tab("/")
  submit_misses(tab, :shadow, [4])
  tab.set_storage_full(true)
  tab.reload()
  expect not tab.has_text(css("body"), "couldn't be saved")
  submit_misses(tab, :shadow, [4])
  expect tab.has_text(css("body"), "couldn't be saved")
}
