.patch-labels {
  position: relative;
  height: 2rem;
}

.patch-labels p {
  position: absolute;
  top: 0.5rem;
  translate: -50% 0;
  margin: 0;
  font-size: 0.875rem;
  color: var(--muted-foreground);
  text-align: center;
  white-space: nowrap;
}

.patch-labels b { color: var(--foreground); }
.patch-labels.tall { height: 3rem; }
.rgb { display: block; color: var(--foreground); font-variant-numeric: tabular-nums; }
