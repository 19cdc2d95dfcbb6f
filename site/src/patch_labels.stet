import ./scene { Layout, middle, width }

// Names the patches, from under the picture, where the words are no part of their surroundings.
pub view PatchLabels(layout: Layout, left: Str = "Reference", right: Str = "Yours") {
  <div class="patch-labels">
    <p class="left-label" style.left="{100.0 * (middle - layout.spread) / width}%">
      <b>"A"</b>" {left}"
    </p>
    <p class="right-label" style.left="{100.0 * (middle + layout.spread) / width}%">
      <b>"B"</b>" {right}"
    </p>
  </div>
}
