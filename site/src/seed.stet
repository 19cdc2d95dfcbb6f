// The seeds that runs are dealt from.
import storage

pub fn fresh() -> Int { Random.below(1_000_000_000) }

// While no notebook can be read, one is dealt from a seed that tabs and reloads share. Saving that
// deal instead would replace text that may be another version's results.
var unused = fresh()
live slot = storage.slot("seed", @unused, shows_notice: false)

pub live shared = @slot.value

// Keeps the shared seed saved, and makes sure that it's one whose answers she hasn't seen.
pub helper keep_ready(has_saved_notebook: Bool) {
  task save_seed {
    restart on has_saved_notebook, @slot.found is none

    if has_saved_notebook {
      // The reader will see this notebook's answers, so if it's lost it mustn't be dealt again.
      @unused = fresh()
      @slot.set(@unused)
    } else {
      // An empty change saves this tab's seed if there's none yet. `set` would also replace one
      // that's there, and so change the references in other tabs.
      @slot.change(_ => {})
    }
  }
}
