@import "stet/look";

/* The page is company for the patches too. So it has no color of its own, and no dark mode. */
@palette { color: #333333; gray: neutral; buttons: ink }

:root {
  --paper: #f4f4f3;
  --rule: #d4d4d2;
  --background: var(--paper);
  --secondary: light-dark(#e9e9e7, #262626);
  --muted: var(--secondary);
  --radius: 3px;
  --font-size: 16px;
  --font-serif: "Iowan Old Style", Charter, "Palatino Linotype", Georgia, "Liberation Serif", serif;
  --font-heading: var(--font-serif);

  /* The word "only" stops a browser from darkening the page by itself. */
  color-scheme: only light;
}

html, body { background: var(--paper); }

.page {
  max-width: 84rem;
  margin-inline: auto;
  padding: 0 clamp(1rem, 3vw, 2.5rem) 2rem;
}

/* The title and the tabs */

.masthead {
  display: flex;
  flex-wrap: wrap;
  align-items: center;
  justify-content: space-between;
  gap: 0.25rem 2rem;
  padding-top: 1.1rem;
  margin-bottom: 1.5rem;
  border-bottom: 1px solid var(--rule);
}

.masthead h1 { margin: 0; font-size: 1.5rem; font-weight: 400; font-style: italic; }
.masthead [role=tablist] { flex-wrap: wrap; gap: 0 1.1rem; border: 0; box-shadow: none; }
.masthead [role=tab] { font-size: 0.9375rem; gap: 0.4rem; }
[role=tabpanel] { padding: 0; }
main:focus-visible { outline: none; }

.emblem { position: relative; width: 1.5rem; height: 1rem; }
.emblem-grounds { background-image: linear-gradient(90deg, currentcolor 50%, transparent 0); }

.emblem-stripes {
  background-image: repeating-linear-gradient(transparent 0 2px, currentcolor 0 4px);
}

.emblem-floor { background-image: repeating-conic-gradient(currentcolor 0 25%, transparent 0 50%); }

/* The tick hangs off a corner, so that the emblem can still be made out. */
.emblem svg {
  position: absolute;
  top: -0.5rem;
  right: -0.35rem;
  width: 0.8rem;
  height: 0.8rem;
  padding: 1px;
  border-radius: 50%;
  outline: 1px solid var(--paper);
  background: var(--foreground);
  color: white;
  stroke-width: 3.5;
}

.plate-name { display: none; margin: -0.75rem 0 0.25rem; font-size: 0.9375rem; font-weight: 600; }

/* On a phone the tabs keep to one line of emblems, and the open plate is named under them. */
@media (width < 50rem) {
  .plate-name { display: block; }
  .masthead [role=tablist] { flex: 1 0 100%; justify-content: space-between; gap: 0 0.5rem; }
  .emblem + .tab-title { position: absolute; width: 1px; overflow: hidden; clip-path: inset(50%); }
}

/* A spread has a picture and its controls, with words beside them or else above and below. */

.spread { display: grid; grid-template-columns: minmax(0, 1fr); gap: 1.1rem 2.75rem; }

.bench {
  display: grid;
  grid-template-columns: minmax(0, 1fr);
  gap: 1rem;
  align-content: start;
  max-width: none;
  --below-picture: 6.5rem;
}

@media (width < 35.5rem) { .bench { --below-picture: 12rem; } }

/* In a short window the picture narrows, so that it's in view with the slider that changes it. */
.bench > :first-child {
  width: min(100%, max(18rem, (100svh - var(--below-picture)) * 12 / 7));
  margin-inline: auto;
}

.controls { display: flex; flex-wrap: wrap; align-items: center; gap: 0.75rem 1.5rem; }

@media (width >= 50rem) and (height >= 26rem) {
  .spread {
    /* The picture is only as large as leaves room for its controls in the window. */
    grid-template-columns: minmax(0, max(26rem, (100svh - 15rem) * 12 / 7)) minmax(18rem, 21.5rem);
    grid-template-rows: auto 1fr;
    justify-content: center;
  }

  .bench { grid-area: 1 / 1 / 3; }
  .lead, .rest { grid-column: 2; }
}

/* Words */

.prose { display: grid; gap: 0.9rem; align-content: start; font: 1.125rem/1.45 var(--font-serif); }
.prose :is(h2, p) { margin: 0; }

.prose h2 {
  font-size: clamp(1.6rem, 2.8vw, 2.25rem);
  font-weight: 400;
  line-height: 1.12;
  text-wrap: balance;
}

.aside { font: 0.875rem/1.5 var(--font-sans); color: var(--muted-foreground); }
.unread { margin: 0 0 1rem; }

/* Controls */

button { font-family: var(--font-sans); touch-action: manipulation; }
button.primary { min-height: 2.75rem; padding-inline: 1.25rem; }

/* A track has no fill and no gradient, which would be something to match by. */
input[type=range] {
  appearance: none;
  min-width: 0;
  height: 2.75rem;
  padding: 0;
  border: 0;
  background: linear-gradient(#8a8a8a, #8a8a8a) center / 100% 2px no-repeat;
  cursor: ew-resize;
}

input[type=range]::-webkit-slider-thumb {
  appearance: none;
  width: 1.75rem;
  height: 1.75rem;
  border: 3px solid var(--paper);
  border-radius: 50%;
  background: var(--foreground);
}

input[type=range]::-moz-range-thumb {
  width: 1.4rem;
  height: 1.4rem;
  border: 3px solid var(--paper);
  border-radius: 50%;
  background: var(--foreground);
}

.tools, .tools label { font-size: 0.875rem; font-weight: 400; }
.picker, .fader { display: flex; align-items: center; gap: 0.6rem; white-space: nowrap; }
.fader { flex: 1 1 16rem; }
.fader input { flex: 1; }
.onward { display: flex; flex-wrap: wrap; align-items: center; gap: 0.5rem; font-size: 1rem; }
