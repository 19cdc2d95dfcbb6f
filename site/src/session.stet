// The reader's notebook. Other files can read it, and can change it only by the functions here.
import widgets/dialog
import ./notebook { Notebook }
import ./plate { Plate }
import ./run { Notch, Run }

pub var notebook = Notebook(new_seed())

fn new_seed() -> Int { Random.below(1_000_000_000) }

pub fn submit(seen: Run, notch: Notch) { @notebook.submit(seen, notch) }

pub fn lay_bridge(plate: Plate) { @notebook.lay_bridge(plate) }

pub action try_again(plate: Plate) {
  skip if running

  detail = "You'll get a new reference, and your result for this plate will be erased."
  if await dialog.confirm("Try this plate again?", detail: detail, accept: "Erase and try again") {
    @notebook.deal_again(plate, new_seed())
  }
}
