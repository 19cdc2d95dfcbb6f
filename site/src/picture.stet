// Two patches in their surroundings. The patches are painted last, opaque and outside the
// surroundings' group, so that nothing which is done to the surroundings can change their pixels.
import colors { Color }
import ./floor { Floor, FloorPatch }
import ./scene { Layout, Scene, height, middle, width }

const square_side = 120.0
const stripe_height = 14.0
const stripe_count = 40
const bar_width = 200.0

// `reach` is how far the bridge has come and `fade` how far the surroundings have gone, in percent.
pub view Picture(
  scene: Scene,
  left: Color,
  right: Color,
  is_swapped: Bool = false,
  reach: Int = 0,
  fade: Int = 0,
) {
  <svg
    class="picture"
    viewBox="0 0 {width} {height}"
    role="img"
    aria-label={describe(scene.layout, is_swapped)}
  >
    <g class="surroundings" opacity={F64(100 - fade) / 100.0}>
      match scene.layout {
        :grounds => <Grounds sides={scene.sides(is_swapped)}/>
        :stripes => <Stripes sides={scene.sides(is_swapped)}/>
        :floor => <Floor scene={scene} is_swapped={is_swapped}/>
      }
    </g>
    <g class="left-patch" fill="{left}"><Patch layout={scene.layout} is_left={true}/></g>
    <g class="right-patch" fill="{right}"><Patch layout={scene.layout} is_left={false}/></g>
    if reach > 0 {
      <Bridge layout={scene.layout} left={left} right={right} reach={reach}/>
    }
  </svg>
}

table describe(layout: Layout, is_swapped: Bool) -> Str {
  :grounds | _     => "Two squares, each on its own ground"
  :stripes | _     => "Two sets of bars among stripes"
  :floor   | false => "Two tiles of a checkered floor, the left one in shadow"
  :floor   | true  => "Two tiles of a checkered floor, the right one in shadow"
}

view Grounds(sides: (Color, Color)) {
  <g shape-rendering="crispEdges">
    <rect class="left-ground" width={middle} height={height} fill="{sides.0}"/>
    <rect class="right-ground" x={middle} width={middle} height={height} fill="{sides.1}"/>
  </g>
}

// The left patch's bars cover even stripes, so it's the odd ones that run beside them.
view Stripes(sides: (Color, Color)) {
  <g class="even-stripes" fill="{sides.1}" shape-rendering="crispEdges">
    <rect class="odd-stripes" width={width} height={height} fill="{sides.0}"/>
    for stripe in 0..stripe_count by 2 {
      <rect y={F64(stripe) * stripe_height} width={width} height={stripe_height}/>
    }
  </g>
}

view Patch(layout: Layout, is_left: Bool) {
  x = if is_left { middle - layout.spread } else { middle + layout.spread }

  match layout {
    :grounds => <Square x={x} y={layout.patch_y}/>
    :stripes => <Bars x={x} first_stripe={if is_left { 12 } else { 13 }}/>
    :floor => <FloorPatch is_left={is_left}/>
  }
}

view Square(x: F64, y: F64) {
  half = square_side / 2.0

  <rect x={x - half} y={y - half} width={square_side} height={square_side}/>
}

view Bars(x: F64, first_stripe: Int) {
  <g shape-rendering="crispEdges">
    for bar in 0..8 {
      y = F64(first_stripe + 2 * bar) * stripe_height
      <rect x={x - bar_width / 2.0} y={y} width={bar_width} height={stripe_height}/>
    }
  </g>
}

// A strip of the left patch's paint, on its way to the center of the right patch.
view Bridge(layout: Layout, left: Color, right: Color, reach: Int) {
  (x, y) = (middle - layout.spread, layout.patch_y - layout.bridge_height / 2.0)
  length = 2.0 * layout.spread * F64(reach) / 100.0

  <g shape-rendering="crispEdges">
    // The gaps between bars are filled where the bridge lands, so that solid paint meets solid
    // paint.
    if layout == :stripes and reach >= layout.joining_reach {
      bars_x = middle + layout.spread - bar_width / 2.0
      <rect
        class="landing"
        x={bars_x}
        y={y}
        width={bar_width}
        height={layout.bridge_height}
        fill="{right}"
      />
    }
    <rect class="bridge" x={x} y={y} width={length} height={layout.bridge_height} fill="{left}"/>
  </g>
}
