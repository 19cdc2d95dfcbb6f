.paints, .ideas {
  display: grid;
  grid-template-columns: repeat(3, minmax(0, 1fr));
  gap: 0.75rem;
}

.paints label, .ideas button { display: grid; gap: 0.25rem; font: 0.875rem var(--font-sans); }
.paints input { width: 100%; height: 3.5rem; cursor: pointer; }
.controls { justify-content: space-between; }
.segmented button { font-size: 0.875rem; }

.measure { display: flex; flex-flow: row wrap; gap: 0.5rem; margin-block: 0.25rem; font: 1rem var(--font-sans); }
.measure > * { flex: 1 1 auto; width: auto; min-height: 2.75rem; }
