import test_tabs { BrowserTab, css, open_tab }
import ./plate { Plate }
import ./reader { adjust, fill, level_of, open_screen, start_over, submit_misses }

with test_tabs

test "a reload before the first match keeps every reference" {
  tab = open_tab("/")
  for plate in Plate.all {
    open_screen(tab, plate.title)
    reference = fill(tab, ".left-patch")
    tab.reload()
    open_screen(tab, plate.title)
    expect fill(tab, ".left-patch") == reference
  }
}

test "two tabs have the same references when what's saved can't be read" {
  for plate in Plate.all[1..] {
    one = open_tab("/", browser: plate.name)
    one.store(:local, "notebook", "from another version")
    other = open_tab("/", browser: plate.name)
    open_screen(other, plate.title)
    reference = fill(other, ".left-patch")
    submit_misses(one, plate, [4])
    expect other.has_text(css(".progress"), "The reference hasn't changed at all.")
    expect fill(other, ".left-patch") == reference
  }
}

type Event = submit | reload | clear | garble

test "tabs agree on a reference, and only losing the notebook changes it" (
  events: [(Event, Bool); 6],
) {
  set_time_limit(120s)
  tabs = [open_tab("/"), open_tab("/")]
  for tab in tabs { open_screen(tab, "Stripes") }

  // A tab holds on to its notebook when the saved one is garbled, until that's replaced.
  var is_saved = false, may_be_held = false
  for (event, is_in_first) in events {
    (tab, other) = if is_in_first { (tabs[0], tabs[1]) } else { (tabs[1], tabs[0]) }
    if event == :submit and not tab.is_visible("Your patch") { continue }
    earlier = [tab, other].map(it => fill(it, ".left-patch"))
    match event {
      :submit => for button in ["lighter", "They look the same"] { tab.click(button) }
      :reload => {
        tab.reload()
        open_screen(tab, "Stripes")
      }
      :clear => for key in tab.stored_keys(:local) { tab.store(:local, key, none) }
      :garble => tab.store(:local, "notebook", "from another version")
    }

    now = [tab, other].map(it => fill(it, ".left-patch"))
    if event == :submit { expect now[0] == earlier[0] }
    if event != :clear and not may_be_held { expect now == earlier }
    if now[1] != earlier[1] { expect not other.has_text(css("main"), "hasn't changed") }
    if event is :submit | :clear { (is_saved, may_be_held) = (event == :submit, false) }
    if event == :garble { may_be_held = is_saved }
    if not may_be_held { expect now[0] == now[1] }
  }
}

// What a reader could remember of a plate: its reference, and where each slider had the answer.
data Answers { reference: Int, notches: List<Text> }

fn play_shadow(tab: BrowserTab) -> Answers {
  open_screen(tab, "Shadow")
  var answers = Answers { reference: level_of(tab, :shadow, ".left-patch"), notches: [] }
  for _ in 0..6 {
    adjust(tab, :shadow, 0)
    answers.notches.push(tab.value("Your patch"))
    tab.click("They look the same")
  }

  tab.type("Bridge", "100")
  answers
}

// There are only nine references, so one may come up twice by chance.
fn expect_fresh(rounds: [Answers]) {
  expect Set.of(rounds.map(it => it.notches)).size == rounds.size
  expect Set.of(rounds.map(it => it.reference)).size > 1
}

test "a notebook that's lost while the page is open isn't dealt over again" {
  tab = open_tab("/")
  seen = play_shadow(tab)
  tab.store(:local, "notebook", none)
  expect play_shadow(tab) != seen
}

test "trying again deals new answers every time, even across a reload" {
  tab = open_tab("/")
  var rounds: List<Answers> = [play_shadow(tab)]
  for round in 0..4 {
    if round == 2 {
      tab.reload()
      open_screen(tab, "Shadow")
    }

    tab.click("Try again")
    tab.click("Erase and try again")
    rounds.push(play_shadow(tab))
  }

  expect_fresh(rounds)
}

test "starting over deals new answers every time" {
  tab = open_tab("/")
  var rounds = List<Answers>()
  for _ in 0..5 {
    rounds.push(play_shadow(tab))
    start_over(tab)
  }

  expect_fresh(rounds)
}

test "classmates are dealt different answers" {
  expect_fresh(["ann", "bo", "cy", "di"].map(name => play_shadow(open_tab("/", browser: name))))
}
