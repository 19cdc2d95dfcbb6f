.chart { --bias: #c2431f; --band: #d2d2d0; margin: 0; font: 0.8125rem/1.4 var(--font-sans); }
svg { display: block; width: 100%; height: 88px; overflow: visible; }

.band { fill: var(--band); }
.axis { stroke: #777; }
.bias { stroke: var(--bias); stroke-width: 8; }
.dot { fill: var(--foreground); stroke: var(--foreground); stroke-width: 1.5; }
.dot.swapped { fill: var(--paper); }

.ticks {
  display: grid;
  grid-template-columns: 1fr auto 1fr;
  column-gap: 0.75rem;
  text-wrap: balance;
  font-size: 0.75rem;
  color: var(--muted-foreground);
}

.ticks :last-child { text-align: right; }

figcaption { display: grid; gap: 0.1rem; margin-top: 0.4rem; font-size: 0.75rem; color: inherit; }
figcaption div { display: flex; flex-wrap: wrap; gap: 0.1rem 0.7rem; }

figcaption span:not(.lean)::before {
  content: "";
  display: inline-block;
  width: 0.6rem;
  height: 0.6rem;
  margin-right: 0.2rem;
}

.bias-key::before { background: var(--bias); }
.band-key::before { background: var(--band); }

.dot-key::before {
  background: var(--foreground);
  border: 1.5px solid var(--foreground);
  border-radius: 50%;
}

.dot-key.swapped::before { background: none; }
