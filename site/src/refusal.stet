// Why a study can't be measured.
import colors { Color }
import ./axis { Axis, distance }
import ./scene { Layout, Scene }

const least_room = 20

// Each case holds just the choices that it's about, so it's another refusal once one has changed.
pub type Refusal =
  | no_room(paint: Color, axis: Axis)
  | near_company(number: Int, company: Color, paint: Color, layout: Layout)
  | alike_companies(Scene)

// The first that applies, or none if the study can be measured.
pub fn Refusal.of(scene: Scene, paint: Color, axis: Axis) -> Refusal? {
  spec space = axis.room(paint)
  spec has_room = space.less >= 20 and space.more >= 20
  spec is_near_first = distance(paint, scene.edge_colors().0) < 3.0
  spec is_near_second = distance(paint, scene.edge_colors().1) < 3.0
  spec are_alike = scene.layout != :floor and distance(scene.first, scene.second) < 3.0
  claim (result is :no_room(_, _)) == not has_room
  claim (result is :near_company(1, _, _, _)) == (has_room and is_near_first)
  claim (result is :near_company(2, _, _, _)) == (has_room and not is_near_first and is_near_second)
  claim (result is none)
    == (has_room and not is_near_first and not is_near_second and not are_alike)

  room = axis.room(paint)
  if room.less < least_room or room.more < least_room { return :no_room(paint, axis) }

  // Her patch would merge with such a color at the true match, as it does with a bridge.
  (first, second) = scene.edge_colors()
  if is_close(paint, first) { return :near_company(1, scene.first, paint, scene.layout) }
  if is_close(paint, second) { return :near_company(2, scene.second, paint, scene.layout) }

  // On a floor, the shadow still tells the two places apart.
  if scene.layout != :floor and is_close(first, second) { return :alike_companies(scene) }
  none
}

fn is_close(one: Color, other: Color) -> Bool { distance(one, other) < 3.0 }

pub fn Refusal.sentence(self) -> Text {
  match self {
    :no_room(paint, axis) => {
      way = if axis.room(paint).less < least_room { axis.less } else { axis.more }
      "This paint can't go {least_room} steps {way}."
    }
    :near_company(number, _, _, _) => "This paint is too close to Company {number} to measure."
    :alike_companies(_) => "The two companies are too alike to measure."
  }
}
