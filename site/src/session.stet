// The reader's notebook and portfolio, which are kept in her browser. Other files can read them,
// and can change them only by the functions here.
import storage
import widgets/dialog
import ./any_run { AnyRun }
import ./measurement { Measurement }
import ./notebook { Notebook }
import ./plate_run { PlateRun }
import ./portfolio { Kept, Portfolio }
import ./recovery
import ./run { Notch }
import ./seed

const notebook_key = "notebook"
const portfolio_key = "portfolio"

live notebook_slot = storage.slot(notebook_key, Notebook(seed.shared))
live portfolio_slot = storage.slot(portfolio_key, Portfolio())
live seed_keeper = seed.keep_ready(@notebook_slot.found is not none)

pub live notebook = @notebook_slot.value
pub live portfolio = @portfolio_slot.value
pub live are_results_lost = recovery.is_lost(@notebook_slot) or recovery.is_lost(@portfolio_slot)

// A match of either kind or "Start over" has to end the notice, whichever slot it was about.
fn replace_what_is_unreadable() {
  recovery.replace_if_unreadable(@notebook_slot, notebook_key)
  recovery.replace_if_unreadable(@portfolio_slot, portfolio_key)
}

// Here and below, `seen` is what the reader was looking at, which another tab may have changed.
pub fn submit(seen: AnyRun, notch: Notch) {
  match seen {
    :of_plate(run) => @notebook_slot.change(it => it.submit(run, notch))
    :of_measurement(run) => @portfolio_slot.change(it => it.submit(run, notch))
  }

  replace_what_is_unreadable()
}

pub fn take_back(seen: AnyRun) {
  match seen {
    :of_plate(run) => @notebook_slot.change(it => it.take_back(run))
    :of_measurement(run) => @portfolio_slot.change(it => it.take_back(run))
  }
}

pub fn draw_out_bridge(seen: AnyRun) {
  match seen {
    :of_plate(run) => @notebook_slot.change(it => it.draw_out_bridge(run.plate))
    :of_measurement(run) => @portfolio_slot.change(it => it.draw_out_bridge(run))
  }
}

pub fn lay_bridge(seen: AnyRun) {
  match seen {
    :of_plate(run) => @notebook_slot.change(it => it.lay_bridge(run.plate))
    :of_measurement(run) => @portfolio_slot.change(it => it.lay_bridge(run))
  }
}

pub action try_again(seen: PlateRun) {
  skip if running

  detail = "The reference will be drawn afresh, and your result for this plate erased."
  if await dialog.confirm("Try this plate again?", detail: detail, accept: "Erase and try again") {
    new_seed = seed.fresh()
    @notebook_slot.change(it => it.deal_again(seen, new_seed))
  }
}

pub fn begin_measurement(measurement: Measurement) {
  @portfolio_slot.change(it => it.begin(measurement))
}

pub fn close_measurement(seen: Measurement) { @portfolio_slot.change(it => it.close(seen)) }

// Returns false if the reader would rather not.
pub fn abandon_measurement(seen: Measurement) -> Bool {
  is_sure = await dialog.confirm(
    "Abandon this measurement?",
    detail: "Its matches will be discarded. Your study stays in the studio.",
    accept: "Discard it",
    is_destructive: true,
  )
  if is_sure { @portfolio_slot.change(it => it.abandon(seen)) }
  is_sure
}

pub action remove_kept(seen: Kept) {
  skip if running

  is_sure = await dialog.confirm(
    "Remove {seen.title()}?",
    detail: "Its matches and its advice will be erased.",
    accept: "Remove it",
    is_destructive: true,
  )
  if is_sure { @portfolio_slot.change(it => it.remove(seen)) }
}

// Returns false if the reader would rather not.
pub fn start_over() -> Bool {
  detail = "All your matches will be erased, so that you or a friend can begin afresh. "
    + "This erases your measured studies too, with any unfinished one. The studio's picture stays."
  is_sure = await dialog.confirm(
    "Start over?",
    detail: detail,
    accept: "Erase everything",
    is_destructive: true,
  )
  if is_sure {
    @notebook_slot.set(Notebook(seed.fresh()))
    @portfolio_slot.set(Portfolio())
    replace_what_is_unreadable()
  }

  is_sure
}
