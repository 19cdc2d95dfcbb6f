/* A letter has to be legible on a tile of any gray. */
.letter {
  font: 700 26px var(--font-sans);
  text-anchor: middle;
  fill: #f0f0f0;
  stroke: #404040;
  stroke-width: 2px;
  paint-order: stroke;
}
