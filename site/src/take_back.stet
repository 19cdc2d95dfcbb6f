// The button that withdraws the reader's latest match, and returns her to its slider.
import icons { Icon }
import ./any_run { AnyRun }
import ./session

pub view TakeBack(run: AnyRun) {
  fn press() {
    session.take_back(run)
    Window.focus("your-patch")
  }

  <button class="ghost take-back" on.click={press()}><Icon name={icons.undo_2}/>"Take back"</button>
}
