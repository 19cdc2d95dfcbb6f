// The page's screens, and which of them is open.
import ./plate { Plate }
import ./session

pub type Screen = plate(Plate) | results | studio

pub const screens: List<Screen> =
  Plate.all.map(plate => Screen.plate(plate)) + [Screen.results, :studio]

pub var current = next_to_do()

pub fn Screen.title(self) -> Str {
  match self {
    :plate(plate) => plate.title
    :results => "Your results"
    :studio => "Studio"
  }
}

pub fn next_to_do() -> Screen {
  :plate(session.notebook.first_unfinished() else return :results)
}

pub fn select(screen: Screen) { @current = screen }

// This is for a button that may be far down one screen, and that leads to the top of another.
pub fn go(screen: Screen) {
  @current = screen
  Window.focus("screen")
  Window.scroll_to("masthead")
}
