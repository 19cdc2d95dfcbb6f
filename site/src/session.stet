// The reader's notebook and portfolio, which are kept in her browser. Other files can read them,
// and can change them only by the functions here.
import json
import storage
import widgets/dialog
import ./any_run { AnyRun }
import ./measurement { Measurement }
import ./notebook { Notebook }
import ./plate_run { PlateRun }
import ./portfolio { Kept, Portfolio }
import ./run { Notch }

// While no notebook can be read, one is dealt from a seed that tabs and reloads share. Saving that
// deal instead would replace text that may be another version's results.
var unused_seed = new_seed()
live shared_seed = storage.slot("seed", @unused_seed, shows_notice: false)
live store = storage.slot("notebook", Notebook(@shared_seed.value))
live portfolio_store = storage.slot("portfolio", Portfolio())

pub live notebook = @store.value
pub live portfolio = @portfolio_store.value

live is_notebook_lost = @store.is_unreadable and @store.found is none
live is_portfolio_lost = @portfolio_store.is_unreadable and @portfolio_store.found is none

// Her next match or "Start over" ends this, even in a browser that can't save it.
pub live is_unreadable = @is_notebook_lost or @is_portfolio_lost

task keep_a_seed_ready {
  restart on @store.found is none, @shared_seed.found is none

  if @store.found is none {
    @shared_seed.change(_ => {})
  } else {
    // The reader will see this notebook's answers, so if it's lost it mustn't be dealt again.
    @unused_seed = new_seed()
    @shared_seed.set(@unused_seed)
  }
}

pub fn new_seed() -> Int { Random.below(1_000_000_000) }

// A slot replaces unreadable text only with a changed value, but a match of either kind has to end
// the notice. The empty change ends it in a browser that can't save.
fn replace_what_is_unreadable() {
  if @store.is_unreadable {
    write_over("notebook", json.encode(@notebook))
    @store.change(_ => {})
  }

  if @portfolio_store.is_unreadable {
    write_over("portfolio", json.encode(@portfolio))
    @portfolio_store.change(_ => {})
  }
}

fn write_over(key: Str, text: Str) {
  is_copied = Storage.set(:local, "{key}.unread", Storage.get(:local, key))
  if is_copied { _ = Storage.set(:local, key, text) }
}

// Here and below, `seen` is what the reader was looking at, which another tab may have changed.
pub fn submit(seen: AnyRun, notch: Notch) {
  match seen {
    :of_plate(run) => @store.change(it => it.submit(run, notch))
    :of_measurement(run) => @portfolio_store.change(it => it.submit(run, notch))
  }

  replace_what_is_unreadable()
}

pub fn take_back(seen: AnyRun) {
  match seen {
    :of_plate(run) => @store.change(it => it.take_back(run))
    :of_measurement(run) => @portfolio_store.change(it => it.take_back(run))
  }
}

pub fn draw_out_bridge(seen: AnyRun) {
  match seen {
    :of_plate(run) => @store.change(it => it.draw_out_bridge(run.plate))
    :of_measurement(run) => @portfolio_store.change(it => it.draw_out_bridge(run))
  }
}

pub fn lay_bridge(seen: AnyRun) {
  match seen {
    :of_plate(run) => @store.change(it => it.lay_bridge(run.plate))
    :of_measurement(run) => @portfolio_store.change(it => it.lay_bridge(run))
  }
}

pub action try_again(seen: PlateRun) {
  skip if running

  detail = "The reference will be drawn afresh, and your result for this plate erased."
  if await dialog.confirm("Try this plate again?", detail: detail, accept: "Erase and try again") {
    seed = new_seed()
    @store.change(it => it.deal_again(seen, seed))
  }
}

pub fn begin_measurement(measurement: Measurement) {
  @portfolio_store.change(it => it.begin(measurement))
}

pub fn close_measurement(seen: Measurement) { @portfolio_store.change(it => it.close(seen)) }

// Returns false if the reader would rather not.
pub fn abandon_measurement(seen: Measurement) -> Bool {
  is_sure = await dialog.confirm(
    "Abandon this measurement?",
    detail: "Its matches will be discarded. Your study stays in the studio.",
    accept: "Discard it",
    is_destructive: true,
  )
  if is_sure { @portfolio_store.change(it => it.abandon(seen)) }
  is_sure
}

pub action remove_kept(seen: Kept) {
  skip if running

  is_sure = await dialog.confirm(
    "Remove {seen.title()}?",
    detail: "Its matches and its advice will be erased.",
    accept: "Remove it",
    is_destructive: true,
  )
  if is_sure { @portfolio_store.change(it => it.remove(seen)) }
}

// Returns false if the reader would rather not.
pub fn start_over() -> Bool {
  detail = "All your matches will be erased, so that you or a friend can begin afresh. "
    + "This erases your measured studies too, with any unfinished one. The studio's picture stays."
  is_sure = await dialog.confirm(
    "Start over?",
    detail: detail,
    accept: "Erase everything",
    is_destructive: true,
  )
  if is_sure {
    @store.set(Notebook(new_seed()))
    @portfolio_store.set(Portfolio())
    replace_what_is_unreadable()
  }

  is_sure
}
