// What each plate has to say, apart from the reader's own results.
import ./plate { Plate }

// These are read before matching, so they never say which way the surroundings will push.
pub table headline(plate: Plate) -> Str {
  :first_look     => "Can you make two colors match?"
  :light_and_dark => "Was that the background, or a slip?"
  :warm_and_cool  => "Now leave lightness alone, and match a hue."
  :stripes        => "What if the company is woven through?"
  :shadow         => "Can you see through a shadow?"
}

pub table invitation(plate: Plate) -> Str {
  :first_look     => "Every design student is told that color is relative. Few ever measure it. In about five minutes, you can find out how relative it is for your own eyes."
  :light_and_dark => "One match can't tell you. So from here on you make each match four times, and the surroundings change sides in between. The answer stays sealed until all four are in."
  :warm_and_cool  => "This slider moves your patch between blue and yellow. The two may never look quite alike, so settle for the nearest that you can get."
  :stripes        => "There are no separate grounds here. Both sets of green bars lie in the very same field of stripes."
  :shadow         => "A column throws a shadow across a tiled floor. Or so it seems: the shadow is paint, like everything else in the picture."
}

pub table instruction(plate: Plate) -> Str {
  :stripes => "Move the slider until the bars on the right look the same green as those on the left."
  :shadow  => "Move the slider until tile B looks the same gray as tile A."
  else     => "Move the slider until the square on the right looks the same as the one on the left."
}
