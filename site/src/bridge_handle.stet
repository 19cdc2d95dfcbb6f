// Lets the reader drag a bridge across the picture that's inside it. An unseen slider serves keys
// and screen readers. But a browser's slider jumps to any press, even one that begins a scroll, so
// until the bridge is laid, fingers and mice can reach only a grip on its end.
import icons { Icon }
import page
import ./scene { Layout, height, middle, width }

// How many pixels a press may wander without being a drag. A finger gets as many as a browser takes
// to decide that it's scrolling.
const mouse_slack = 6.0
const finger_slack = 16.0

// A press on the grip, with the reach that the bridge had then.
data Hold { press: PointerEvent, reach: Int, is_dragging: Bool = false }

pub view BridgeHandle(
  layout: Layout,
  reach: Int,
  is_laid: Bool = false,
  on.pull: Int,
  children: view(),
) {
  var held: Hold? = none

  fn follow(pointer: PointerEvent) {
    hold = @held else return
    if pointer.id != hold.press.id { return }
    (across, down) =
      (pointer.client_x - hold.press.client_x, pointer.client_y - hold.press.client_y)
    slack = if pointer.touch or pointer.pen { finger_slack } else { mouse_slack }
    if not hold.is_dragging and across.abs() <= max(slack, down.abs()) { return }

    span = page.rect(".span") else panic("the grip is inside the span")
    to = F64(hold.reach) + 100.0 * across / span.width
    @held = Hold { ..hold, is_dragging: true }
    on.pull(to.round().to_int_clamped(0, 100))
  }

  <div class="stage" on.click={Window.focus("bridge")}>
    children()
    <div
      class="span"
      style.left="{100.0 * (middle - layout.spread) / width}%"
      style.width="{200.0 * layout.spread / width}%"
      style.top="{100.0 * layout.patch_y / height}%"
      style.--to-patch-bottom="{100.0 * (layout.patch_bottom - layout.patch_y) / width}cqw"
    >
      <input
        type="range"
        id="bridge"
        class.laid={is_laid}
        aria-label="Bridge"
        min="0"
        max="100"
        value={reach}
        on.input={on.pull(value)}
      />
      <div class="knob" class.waiting={reach == 0} style.left="{reach}%" aria-hidden="true">
        if reach == 0 {
          "Drag"
          <Icon name={icons.arrow_right}/>
        } else {
          <Icon name={icons.move_horizontal}/>
        }
      </div>
      <div
        class="grip"
        style.left="{reach}%"
        on.pointerdown={if event.button == 0 { @held = Hold { press: event, reach } }}
        on.pointermove={follow(event)}
        on.pointerup={@held = none}
        on.pointercancel={@held = none}
        on.lostpointercapture={@held = none}
      ></div>
    </div>
  </div>
}
