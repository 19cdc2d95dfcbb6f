// What surrounds the patches, and where things are in a picture.
import colors { Color }
import json { Json }
import ./plate { Plate }

pub const width = 960.0
pub const height = 560.0
pub const middle = width / 2.0

// The centers of the patches are at the height `patch_y`, and `spread` to each side of the middle.
// The lower of them ends at `patch_bottom`. A bridge first touches the right patch when it has come
// `joining_reach` percent of the way.
pub table Layout | title: Str | patch_y: F64 | patch_bottom: F64 | spread: F64 | bridge_height: F64
    | joining_reach: Int {
  grounds | "On grounds" | 280.0 | 340.0 | 240.0 | 64.0 | 88
  stripes | "In stripes" | 280.0 | 392.0 | 240.0 | 84.0 | 80
  floor   | "In shadow"  | 387.0 | 425.0 | 196.0 | 44.0 | 83
}

// Unless they're swapped, the left patch has the `first` color beside it and the right patch has
// the `second`. On a floor they're the colors of the tiles, and the shadow is on the left.
pub data Scene { layout: Layout, first: Color, second: Color }

pub Scene is Json

// Each scene is arranged so that most people see the left patch as higher on its scale than it is.
pub table scene_for(plate: Plate) -> Scene {
  :first_look     => Scene { layout: :grounds, first: hex("#141c38"), second: hex("#f7dc8c") }
  :light_and_dark => Scene { layout: :grounds, first: hex("#101010"), second: hex("#dedede") }
  :warm_and_cool  => Scene { layout: :grounds, first: hex("#8ea6fc"), second: hex("#e5ae24") }
  :stripes        => Scene { layout: :stripes, first: hex("#f3ecd8"), second: hex("#16182b") }
  :shadow         => Scene { layout: :floor, first: hex("#666666"), second: hex("#c8c8c8") }
}

pub fn hex(code: Str) -> Color { colors.parse(code) else panic("this isn't a color") }

// The colors beside the left patch and the right one.
pub fn Scene.sides(self, is_swapped: Bool) -> (Color, Color) {
  if is_swapped { (@second, @first) } else { (@first, @second) }
}

// The `first` and `second` colors, as they lie along the patches' edges. On a floor the first is
// beside the shadowed patch, and the other tiles meet the patches only at their corners.
pub fn Scene.edge_colors(self) -> (Color, Color) {
  shadowed = colors.rgb(@first.red() / 2, @first.green() / 2, @first.blue() / 2)
  (if @layout == :floor { shadowed } else { @first }, @second)
}
