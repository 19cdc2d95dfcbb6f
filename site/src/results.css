.results { display: grid; grid-template-columns: minmax(0, 1fr); gap: 2.25rem; }
.summary { max-width: 58rem; }
.summary h2 { font-size: clamp(1.9rem, 4vw, 3rem); }

h3 {
  margin: 0;
  padding-top: 0.6rem;
  border-top: 2px solid var(--foreground);
  font: 1.375rem var(--font-serif);
}

p { margin: 0; }

.plates, .method {
  display: grid;
  grid-template-columns: repeat(var(--across), minmax(0, 1fr));
  gap: 1.75rem;
  --across: 1;
}

@media (width >= 38rem) { .plates, .method { --across: 2; } }
@media (width >= 72rem) { .plates { --across: 4; } .method { --across: 5; } }

article { display: grid; gap: 0.6rem; align-content: start; }

article > header {
  display: flex;
  align-items: baseline;
  justify-content: space-between;
  border-top: 2px solid var(--foreground);
}

article > header h3 { border-top: 0; }

.pair {
  display: block;
  width: 100%;
  height: 4rem;
  margin-bottom: 0.25rem;
  shape-rendering: crispEdges;
  forced-color-adjust: none;
}

.verdict { font: 700 1.0625rem/1.3 var(--font-serif); }
.advice { font: 1.0625rem/1.3 var(--font-serif); }

.blank {
  display: grid;
  place-content: center;
  justify-items: center;
  gap: 0.75rem;
  aspect-ratio: 12 / 7;
  border: 1px dashed #999;
  color: var(--muted-foreground);
}

.method { margin: 1rem 0 0; }
.method > div { display: block; }
dt { font-weight: 700; color: var(--foreground); }
dd { margin: 0.2rem 0 0; font-size: 0.9375rem; color: var(--muted-foreground); }
