.summary {
  display: grid;
  gap: 0.75rem;
}

h2 {
  margin: 0;
  font: 500 clamp(1.4rem, 2.4vw, 1.95rem) / 1.2 var(--font-heading);
}

p,
pre {
  max-width: 44rem;
  margin: 0;
}

pre {
  border: 1px solid var(--border);
  background: var(--panel);
}

.figures {
  display: grid;
  grid-template-columns: repeat(auto-fit, minmax(8.5rem, max-content));
  gap: 0.5rem 2rem;
  margin: 0;
}

dt {
  font-size: 0.8rem;
  color: var(--muted-foreground);
}

dd {
  margin: 0;
  font-size: 1.25rem;
  font-weight: 600;
  font-variant-numeric: tabular-nums;
}

dd small {
  font-size: 0.85rem;
  font-weight: 400;
  color: var(--muted-foreground);
}

/* On a wide screen the lists are in sight already. */
@media (width >= 60rem) {
  .to-lists {
    display: none;
  }
}
