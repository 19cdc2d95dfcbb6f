// The button that withdraws the reader's latest match, and returns her to its slider.
import icons { Icon }

pub view TakeBack(on.press) {
  fn press() {
    on.press()
    Window.focus("your-patch")
  }

  <button class="ghost take-back" on.click={press()}><Icon name={icons.undo_2}/>"Take back"</button>
}
