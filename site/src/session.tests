import test_tabs { BrowserTab, css, open_tab }
import ./plate { Plate }
import ./reader { adjust, fill, level_of, measure, open_screen, open_with_reference, submit_misses }
import ./screen { screens }

with test_tabs

test "a reload keeps the results, the reference and the reader's place" {
  tab = open_tab("/")
  measure(tab, :first_look, [8])
  submit_misses(tab, :light_and_dark, [12, -8])
  reference = fill(tab, ".left-patch")
  tab.reload()
  expect tab.is_visible("Match 3 of 6.") and fill(tab, ".left-patch") == reference
  submit_misses(tab, :light_and_dark, [10, -14, 11, -11])
  tab.reload()
  expect tab.texts(css("h2")) == ["They look the same. Are they?"]
  tab.type("Bridge", "100")
  expect tab.texts(css("h2")) == ["The grounds moved you 11.0 steps."]
  open_screen(tab, "First look")
  expect tab.is_visible("Yours is 8 steps lighter.") and tab.value("Bridge") == "100"
}

test "a reload before the first match keeps every reference" {
  tab = open_tab("/")
  for plate in Plate.all {
    open_screen(tab, plate.title)
    reference = fill(tab, ".left-patch")
    tab.reload()
    open_screen(tab, plate.title)
    expect fill(tab, ".left-patch") == reference
  }
}

test "the first match in one tab swaps the other's surroundings, and keeps its reference" {
  for plate in Plate.all[1..] {
    (one, other) = (open_tab("/", browser: plate.name), open_tab("/", browser: plate.name))
    open_screen(other, plate.title)
    reference = fill(other, ".left-patch")
    submit_misses(one, plate, [4])
    expect other.has_text(css(".progress"), "The reference hasn't changed at all.")
    expect fill(other, ".left-patch") == reference
  }
}

test "a match in one tab starts the other's slider over" {
  (one, other) = (open_tab("/"), open_tab("/"))
  open_screen(other, "Shadow")
  adjust(other, :shadow, 20)
  submit_misses(one, :shadow, [4])
  expect other.is_visible("Match 2 of 6.") and other.is_disabled("They look the same")
  submit_misses(other, :shadow, [-4, 5, -5, 6])
  measure(one, :shadow, [-6])
  expect other.texts(css("h2")) == ["The shadow moved you 5.0 steps."]
}

test "a plate that's dealt again in one tab is sealed in the other" {
  (one, other) = (open_tab("/"), open_tab("/"))
  measure(one, :first_look, [8])
  other.click("Try again")
  other.click("Erase and try again")
  expect one.count(css(".bridge, .rgb")) == 0 and one.is_visible("Your patch")
}

test "a late yes to trying again doesn't erase matches that were made since the question" {
  is_finished = each(false, true)
  (one, other) = (open_tab("/"), open_tab("/"))
  measure(one, :shadow, [9, -9, 9, -9, 9, -9])
  one.click("Try again")
  open_screen(other, "Shadow")
  other.click("Try again")
  other.click("Erase and try again")
  submit_misses(other, :shadow, [4, -4, 5, -5, 6])
  if is_finished { measure(other, :shadow, [-6]) }
  one.click("Erase and try again")
  kept = if is_finished { "The shadow moved you 5.0 steps." } else { "Match 6 of 6." }
  expect one.is_visible(kept) and other.is_visible(kept)
}

test "saved text that has a bridge before its matches is refused" {
  tab = open_tab("/")
  submit_misses(tab, :stripes, [5])
  saved = tab.stored(:local, "notebook") else panic("nothing was saved")
  tab.store(:local, "notebook", saved.replace(`"is_bridged":false`, `"is_bridged":true`))
  tab.reload()
  open_screen(tab, "Stripes")
  expect tab.is_visible("Match 1 of 6.")
}

test "opening the page doesn't replace saved text that it can't read" {
  tab = open_tab("/")
  tab.store(:local, "notebook", "from another version")
  tab.reload()
  expect tab.is_visible("Your patch") and tab.stored(:local, "notebook") == "from another version"
}

const unread = "Your saved results couldn't be read."

test "a reader is told that her results can't be read, until her next match" {
  tab = open_tab("/")
  expect not tab.is_visible(unread)
  measure(tab, :first_look, [8])
  tab.store(:local, "notebook", "garbled")
  tab.reload()
  expect tab.is_visible("Can you make two colors match?") and tab.is_visible(unread)
  open_screen(tab, "Your results")
  expect tab.is_visible(unread)
  submit_misses(tab, :first_look, [3])
  expect not tab.is_visible(unread)
  tab.reload()
  expect not tab.is_visible(unread) and tab.stored(:local, "notebook.unread") == "garbled"
}

test "a notebook of four-match plates can't be read, though the study beside it opens" {
  runs = Plate.all.map(plate => {
    count = if plate == :first_look { 1 } else { 4 }
    trials = List.filled(count, Text(`{"lowest":10,"start":5}`)).join(",")
    submitted = List.filled(count, Text("45")).join(",")
    `{"plate":"`
      + plate.name
      + `","reference":50,"trials":[`
      + trials
      + `],"submitted":[`
      + submitted
      + `],"is_bridged":true}`
  })

  saved = `{"runs":[` + runs.join(",") + `]}`
  study = `{"layout":"stripes","paint":"#0a141eff","first":"#2f7fa6ff","second":"#f7a41dff"}`
  tab = open_tab("/")
  tab.store(:local, "notebook", saved)
  tab.store(:local, "study", study)
  tab.reload()
  for title in ["First look", "Your results", "Studio"] {
    open_screen(tab, title)
    expect tab.is_visible(unread)
  }

  expect tab.value("Both patches") == "#0a141e" and fill(tab, ".stage .odd-stripes") == "#2f7fa6ff"
  submit_misses(tab, :first_look, [3])
  tab.reload()
  expect not tab.is_visible(unread) and tab.stored(:local, "notebook.unread") == saved
}

// Some of these leave text that can still be read, such as a notebook with a space before it.
type Damage = cut(at: u8) | insert(at: u8, added: Text) | replace(Text)

fn damage_saved(tab: BrowserTab, key: Str, damage: Damage) -> Text {
  saved = tab.stored(:local, key) else panic("nothing was saved")
  damaged: Text = match damage {
    :cut(at) => saved.first_bytes(at)
    :insert(at, added) => "{saved.first_bytes(at)}{added}{saved[saved.first_bytes(at).size..]}"
    :replace(other) => other
  }

  tab.store(:local, key, damaged)
  tab.reload()
  damaged
}

test "whatever befalls a saved notebook, its results are there or every screen says why not" (
  damage: Damage,
  starts_over: Bool,
  can_save: Bool,
) {
  set_time_limit(120s)
  tab = open_tab("/")
  measure(tab, :first_look, [8])
  damaged = damage_saved(tab, "notebook", damage)
  is_lost = tab.count(css(".emblem svg")) == 0
  tab.reload()
  for screen in screens {
    open_screen(tab, screen.title())
    expect tab.is_visible(unread) == is_lost
  }

  tab.set_storage_full(not can_save)
  if starts_over {
    open_screen(tab, "Your results")
    for button in ["Start over", "Erase everything"] { tab.click(button) }
  } else {
    submit_misses(tab, :shadow, [4])
  }

  expect not tab.is_visible(unread)
  tab.reload()
  expect tab.is_visible(unread) == (is_lost and not can_save)
  kept_under = if can_save { "notebook.unread" } else { "notebook" }
  if is_lost { expect tab.stored(:local, kept_under) == damaged }
}

test "a tab that still has the results doesn't say that they're lost" {
  tab = open_tab("/")
  measure(tab, :first_look, [8])
  tab.store(:local, "notebook", "garbled")
  expect tab.is_visible("Yours is 8 steps lighter.") and not tab.is_visible(unread)
}

test "a match ends the notice in every tab, or in its own if it can't be saved" {
  can_save = each(true, false)
  one = open_tab("/")
  one.store(:local, "notebook", "garbled")
  other = open_tab("/")
  expect one.is_visible(unread) and other.is_visible(unread)
  one.set_storage_full(not can_save)
  submit_misses(one, :shadow, [4])
  expect not one.is_visible(unread) and other.is_visible(unread) == not can_save
}

test "whatever befalls a saved study, it's there or the studio says why not" (damage: Damage) {
  set_time_limit(120s)
  tab = open_tab("/")
  open_screen(tab, "Studio")
  first_paint = tab.value("Both patches")
  tab.type("Both patches", "#0a141e")
  _ = damage_saved(tab, "study", damage)
  open_screen(tab, "Studio")
  notice = "Your saved study couldn't be read."
  expect tab.is_visible(notice) == (tab.value("Both patches") == first_paint)
  expect not tab.is_visible(unread)
  tab.click("Swap sides")
  expect not tab.is_visible(notice)
}

test "two tabs have the same references when what's saved can't be read" {
  for plate in Plate.all[1..] {
    one = open_tab("/", browser: plate.name)
    one.store(:local, "notebook", "from another version")
    other = open_tab("/", browser: plate.name)
    open_screen(other, plate.title)
    reference = fill(other, ".left-patch")
    submit_misses(one, plate, [4])
    expect other.has_text(css(".progress"), "The reference hasn't changed at all.")
    expect fill(other, ".left-patch") == reference
  }
}

test "a notebook that's lost while the page is open isn't dealt over again" {
  tab = open_tab("/")
  seen = play_shadow(tab)
  tab.store(:local, "notebook", none)
  expect play_shadow(tab) != seen
}

type Event = submit | reload | clear | garble

test "tabs agree on a reference, and only losing the notebook changes it" (
  events: [(Event, Bool); 6],
) {
  set_time_limit(120s)
  tabs = [open_tab("/"), open_tab("/")]
  for tab in tabs { open_screen(tab, "Stripes") }

  // A tab holds on to its notebook when the saved one is garbled, until that's replaced.
  var is_saved = false, may_be_held = false
  for (event, is_in_first) in events {
    (tab, other) = if is_in_first { (tabs[0], tabs[1]) } else { (tabs[1], tabs[0]) }
    if event == :submit and not tab.is_visible("Your patch") { continue }
    earlier = [tab, other].map(it => fill(it, ".left-patch"))
    match event {
      :submit => for button in ["lighter", "They look the same"] { tab.click(button) }
      :reload => {
        tab.reload()
        open_screen(tab, "Stripes")
      }
      :clear => for key in tab.stored_keys(:local) { tab.store(:local, key, none) }
      :garble => tab.store(:local, "notebook", "from another version")
    }

    now = [tab, other].map(it => fill(it, ".left-patch"))
    if event == :submit { expect now[0] == earlier[0] }
    if event != :clear and not may_be_held { expect now == earlier }
    if now[1] != earlier[1] { expect not other.has_text(css("main"), "hasn't changed") }
    if event is :submit | :clear { (is_saved, may_be_held) = (event == :submit, false) }
    if event == :garble { may_be_held = is_saved }
    if not may_be_held { expect now[0] == now[1] }
  }
}

test "a tab whose reference has been replaced says so" {
  tab = open_with_reference(50)
  submit_misses(tab, :stripes, [4])
  saved = tab.stored(:local, "notebook") else panic("nothing was saved")
  tab.store(:local, "notebook", saved.replace(`"reference":50`, `"reference":51`))
  expect tab.texts(css(".progress"))
    == ["Match 2 of 6. This plate has been given a new reference since you opened it."]
}

test "a browser that can't save still measures" {
  tab = open_tab("/")
  tab.set_storage_full(true)
  measure(tab, :shadow, [4, -4, 5, -5, 6, -6])
  expect tab.texts(css("h2")) == ["The shadow moved you 5.0 steps."]
}

test "a failed save is reported when the reader has something to lose, and not before" {
  tab = open_tab("/")
  submit_misses(tab, :shadow, [4])
  tab.set_storage_full(true)
  tab.reload()
  expect not tab.has_text(css("body"), "couldn't be saved")
  submit_misses(tab, :shadow, [4])
  expect tab.has_text(css("body"), "couldn't be saved")
}

// What a reader could remember of a plate: its reference, and where each slider had the answer.
data Answers { reference: Int, notches: List<Text> }

fn play_shadow(tab: BrowserTab) -> Answers {
  open_screen(tab, "Shadow")
  var answers = Answers { reference: level_of(tab, :shadow, ".left-patch"), notches: [] }
  for _ in 0..6 {
    adjust(tab, :shadow, 0)
    answers.notches.push(tab.value("Your patch"))
    tab.click("They look the same")
  }

  tab.type("Bridge", "100")
  answers
}

// There are only nine references, so one may come up twice by chance.
fn expect_fresh(rounds: [Answers]) {
  expect Set.of(rounds.map(it => it.notches)).size == rounds.size
  expect Set.of(rounds.map(it => it.reference)).size > 1
}

test "trying again deals new answers every time, even across a reload" {
  tab = open_tab("/")
  var rounds: List<Answers> = [play_shadow(tab)]
  for round in 0..4 {
    if round == 2 {
      tab.reload()
      open_screen(tab, "Shadow")
    }

    tab.click("Try again")
    tab.click("Erase and try again")
    rounds.push(play_shadow(tab))
  }

  expect_fresh(rounds)
}

test "starting over deals new answers every time" {
  tab = open_tab("/")
  var rounds = List<Answers>()
  for _ in 0..5 {
    rounds.push(play_shadow(tab))
    open_screen(tab, "Your results")
    tab.click("Start over")
    tab.click("Erase everything")
  }

  expect_fresh(rounds)
}

test "classmates are dealt different answers" {
  expect_fresh(["ann", "bo", "cy", "di"].map(name => play_shadow(open_tab("/", browser: name))))
}
