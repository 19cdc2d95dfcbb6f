// What each plate has to say, apart from the reader's own results.
import ./plate { Plate }
import ./scene { Scene }

// These are read before matching, so they never say which way the surroundings will push.
pub table headline(plate: Plate) -> Str {
  :first_look     => "Can you make two colors match?"
  :light_and_dark => "Was that the background, or a slip?"
  :warm_and_cool  => "Now leave lightness alone, and match a hue."
  :stripes        => "What if the company is woven through?"
  :shadow         => "Can you see through a shadow?"
}

pub table invitation(plate: Plate) -> Str {
  :first_look     => "Every design student is told that color is relative. Few ever measure it. In about seven minutes, you can find out how relative it is for your own eyes."
  :light_and_dark => "One match can't tell you. So from here on you make each match six times, and the surroundings change sides in between. The answer stays sealed until all six are in."
  :warm_and_cool  => "This slider moves your patch between blue and yellow. The two may never look quite alike, so settle for the nearest that you can get."
  :stripes        => "There are no separate grounds here. Both sets of green bars lie in the very same field of stripes."
  :shadow         => "A column throws a shadow across a tiled floor. Or so it seems: the shadow is paint, like everything else in the picture."
}

pub table instruction(plate: Plate) -> Str {
  :stripes => "Move the slider until the bars on the right look the same green as those on the left."
  :shadow  => "Move the slider until tile B looks the same gray as tile A."
  else     => "Move the slider until the square on the right looks the same as the one on the left."
}

// `usual_place` and `swapped_place` say where the reference is in each arrangement.
pub data Terms { culprit: Str, effect: Str, usual_place: Str, swapped_place: Str }

pub table terms(plate: Plate) -> Terms {
  :first_look or :light_and_dark => Terms { culprit: "The grounds", effect: "lightness contrast", usual_place: "on the dark ground", swapped_place: "on the light ground" }
  :warm_and_cool                 => Terms { culprit: "The hues", effect: "color contrast", usual_place: "on blue", swapped_place: "on yellow" }
  :stripes                       => Terms { culprit: "The stripes", effect: "White's illusion", usual_place: "between light stripes", swapped_place: "between dark stripes" }
  :shadow                        => Terms { culprit: "The shadow", effect: "the checker shadow illusion", usual_place: "in the shadow", swapped_place: "in the light" }
}

// Where a study's paint is in a measurement's first match, and once the surroundings are swapped.
pub fn study_places(scene: Scene) -> (Text, Text) {
  match scene.layout {
    :grounds => ("on {scene.first}", "on {scene.second}")
    :stripes => ("between {scene.first} stripes", "between {scene.second} stripes")
    :floor => ("in the shadow", "in the light")
  }
}

// Only a reader who has shown the usual effect is given its explanation.
pub table explanation(plate: Plate) -> Str {
  :first_look or :light_and_dark => "Your eye reports how a patch compares with its neighbors, more than how much light it sends. So a gray that you chose on a white artboard has to be chosen again for a dark theme."
  :warm_and_cool                 => "A ground subtracts its own hue from whatever lies on it. Chevreul met this at the Gobelins tapestry works in the 1820s, when wools that were blamed on bad dye turned out to have the wrong neighbors."
  :stripes                       => "Here the bars move toward the stripes beside them, where plain contrast would push them away. Michael White published this in 1979, and its cause is still argued over. Judge thin lines and small type at their real size."
  :shadow                        => "Your eye allows for a shadow, to work out what the surface under it must be. That's why paper looks white at dusk, and why a painter has to mix a shaded white much darker than it seems."
}
