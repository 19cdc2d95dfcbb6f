import colors { Color }
import ./scale { rgb_text }
import ./scene { Layout, middle, width }

// Names the patches from under the picture, where the words are no part of their surroundings.
// Given their `paints`, it spells those out too.
pub view PatchLabels(layout: Layout, paints: (Color, Color)? = none, right_name: Str = "Yours") {
  <div class="patch-labels" class.tall={paints is not none}>
    <Label x={middle - layout.spread} letter="A" name="Reference" paint={paints.map(it => it.0)}/>
    <Label x={middle + layout.spread} letter="B" name={right_name} paint={paints.map(it => it.1)}/>
  </div>
}

view Label(x: F64, letter: Str, name: Str, paint: Color?) {
  <p style.left="{100.0 * x / width}%">
    <b>{letter}</b>" {name}"
    if paint is some(color) { <span class="rgb">{rgb_text(color)}</span> }
  </p>
}
