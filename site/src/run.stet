// A run is one go at a plate or at a study. These are the parts that both kinds have.
import ./scale { Level }

pub const last_notch = 76

// A position of the slider.
pub type Notch = Int where 0 <= it <= last_notch

// What the page needs to ask for a match. Its slider has the notches from 0 to `last`.
pub data Question { index: Int, lowest: Int, start: Notch, last: Notch }
  where 0 <= lowest <= 100 - last

pub fn Question.level_at(self, notch: Notch) -> Level {
  require notch <= @last

  @lowest + notch
}

// A submitted match, beside the truth.
pub data Match { reference: Level, chosen: Level, is_swapped: Bool, is_at_end: Bool }

// How many steps above the reference the reader's patch was.
pub fn Match.miss(self) -> Int { @chosen - @reference }

// The surroundings change sides for every second match. The reference stays on the left.
pub fn is_swapped(match_index: Int) -> Bool { match_index % 2 == 1 }

// People stop a little short, on the side that they came from. So each swapped match starts from
// the same end as the one before it: low, low, high, high, low and low.
pub fn starts_from_below(index: Int) -> Bool { index / 2 % 2 == 0 }
