.adjuster {
  flex: 99 1 20rem;
  display: flex;
  align-items: center;
  gap: 0.25rem;
}

.adjuster input { flex: 1; }
.adjuster button { padding-inline: 0.4rem; gap: 0.1rem; }
.controls > .primary { flex: 1 0 auto; }

.progress { font: 0.9375rem/1.5 var(--font-sans); }
.pips { display: flex; gap: 0.3rem; margin-bottom: 0.6rem; }
.pips span { flex: 1; height: 0.5rem; background: var(--rule); }
.pips .done { background: var(--foreground); }
.pips .current { background: none; border: 2px solid var(--foreground); }

/* On a phone the slider gets a whole line, since its length is what makes it precise. */
@media (width < 34rem) {
  .adjuster { flex-wrap: wrap; justify-content: space-between; gap: 0; }
  .adjuster input { flex-basis: 100%; order: -1; }
}
