/* On a phone the knob can hang over the labels below, which mustn't take a press on it. */
.stage { position: relative; z-index: 1; container-type: inline-size; }

.span {
  /* The knob hangs far enough below the patches that its point, ring and shadow stay off them. */
  --knob-top: calc(var(--to-patch-bottom) + 0.4rem + 10px);
  --grip-width: max(14cqw, 5rem);
  --grip-height: calc(7cqw + var(--knob-top) + 2.75rem);
  position: absolute;
}

#bridge, .grip {
  position: absolute;
  top: -7cqw;
  height: var(--grip-height);
  cursor: grab;
  touch-action: pan-y pinch-zoom;
}

#bridge:active, .grip:active { cursor: grabbing; }

/* The grip covers both the end of the bridge and the knob, so that either can be dragged. */
.grip { width: var(--grip-width); translate: -50% 0; user-select: none; }

#bridge {
  left: calc(var(--grip-width) / -2);
  width: calc(100% + var(--grip-width));
  max-width: none;
  margin: 0;
  opacity: 0;
}

#bridge:not(.laid) { pointer-events: none; }

#bridge::-webkit-slider-thumb {
  width: var(--grip-width);
  height: var(--grip-height);
  border-radius: 0;
}

#bridge::-moz-range-thumb {
  width: var(--grip-width);
  height: var(--grip-height);
  border-radius: 0;
}

.knob {
  position: absolute;
  top: var(--knob-top);
  translate: -50% 0;
  display: flex;
  align-items: center;
  gap: 0.3rem;
  min-height: 2.25rem;
  padding-inline: 0.8rem;
  border-radius: 2rem;
  background: white;
  font-size: 0.9375rem;
  font-weight: 600;
  filter: drop-shadow(0 1px 3px #0008);
  pointer-events: none;
}

.knob::before {
  content: "";
  position: absolute;
  top: -0.25rem;
  left: calc(50% - 0.3rem);
  width: 0.6rem;
  height: 0.6rem;
  rotate: 45deg;
  background: white;
}

#bridge:focus-visible + .knob { outline: 2px solid black; box-shadow: 0 0 0 4px white; }

@media (prefers-reduced-motion: no-preference) {
  .waiting { animation: beckon 1.4s ease-in-out 4; }
}

@keyframes beckon {
  50% { transform: translateX(0.6rem); }
}
