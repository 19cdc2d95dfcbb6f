// The reader's notebook. Other files can read it, and can change it only by the functions here.
import ./notebook { Notebook }
import ./plate { Plate }
import ./run { Notch, Run }

pub var notebook = Notebook(new_seed())

fn new_seed() -> Int { Random.below(1_000_000_000) }

pub fn submit(seen: Run, notch: Notch) { @notebook.submit(seen, notch) }

pub fn lay_bridge(plate: Plate) { @notebook.lay_bridge(plate) }
