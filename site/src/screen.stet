// The page's screens, and which of them is open.
import ./plate { Plate }
import ./session

pub type Screen = plate(Plate)

pub const screens: List<Screen> = Plate.all.map(plate => Screen.plate(plate))

pub var current = Screen.plate(session.notebook.first_unfinished() else :first_look)

pub fn Screen.title(self) -> Str {
  match self {
    :plate(plate) => plate.title
  }
}

pub fn select(screen: Screen) { @current = screen }

// A button at the foot of one screen, which leads to the top of another.
pub view NextButton(to: Screen) {
  fn go() {
    @current = to
    Window.scroll_to("masthead")
    Window.focus("screen")
  }

  <button class="primary" on.click={go()}>"Next: {to.title()}"</button>
}
