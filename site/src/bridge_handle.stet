// Lets the reader drag a bridge across the picture that's inside it. The control is an unseen
// slider that lies over both patches, so that the browser sees to fingers, keys and screen readers.
import icons { Icon }
import ./scene { Layout, height, middle, width }

pub view BridgeHandle(layout: Layout, reach: Int, on.pull: Int, children: view()) {
  <div class="stage">
    children()
    <div
      class="span"
      style.left="{100.0 * (middle - layout.spread) / width}%"
      style.width="{200.0 * layout.spread / width}%"
      style.top="{100.0 * layout.patch_y / height}%"
      style.--to-patch-bottom="{100.0 * (layout.patch_bottom - layout.patch_y) / width}cqw"
    >
      <input
        type="range"
        id="bridge"
        aria-label="Bridge"
        min="0"
        max="100"
        value={reach}
        on.input={on.pull(value)}
      />
      <div class="knob" class.waiting={reach == 0} style.left="{reach}%" aria-hidden="true">
        if reach == 0 {
          "Drag"
          <Icon name={icons.arrow_right}/>
        } else {
          <Icon name={icons.move_horizontal}/>
        }
      </div>
    </div>
  </div>
}
