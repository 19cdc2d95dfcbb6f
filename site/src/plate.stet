// The page's experiments, in the order that a reader meets them.
import ./scale { Scale }

// The first look has a single match, so that the reader meets the bridge at once.
pub table Plate  | title: Str       | scale: Scale    | match_count: Int {
  first_look     | "First look"     | :clay           | 1
  light_and_dark | "Light and dark" | :gray           | 6
  warm_and_cool  | "Warm and cool"  | :blue_to_yellow | 6
  stripes        | "Stripes"        | :jade           | 6
  shadow         | "Shadow"         | :gray           | 6
}
