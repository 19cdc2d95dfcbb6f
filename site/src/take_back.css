.take-back {
  justify-self: start;
  min-height: 2.75rem;
  margin-inline-start: -0.5rem;
  padding-inline: 0.5rem;
  font-size: 0.9375rem;
  color: var(--muted-foreground);
}
