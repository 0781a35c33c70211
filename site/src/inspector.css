.inspector {
  display: flex;
  flex-wrap: wrap;
  gap: 0.6rem;
  margin-top: 0.6rem;
  font-size: 0.85rem;
  font-variant-numeric: tabular-nums;
  outline: none;
}

.tremor {
  display: flex;
  flex: 1 1 18.5rem;
  align-items: center;
  min-height: 5.4rem;
  padding: 0.25rem;
  border-radius: 0.5rem;
  background: color-mix(in srgb, var(--side), transparent 91%);
}

.tremor.neighbor {
  flex-basis: 15rem;
}

.facts {
  display: grid;
  flex: 1;
  text-align: center;
  line-height: 1.4;
}

.facts strong {
  color: var(--side);
}

.facts small {
  color: var(--muted-foreground);
}

.facts .unsure {
  color: var(--sulfur);
}

.decision {
  display: grid;
  flex: 1.4 1 17rem;
  align-content: center;
  gap: 0.4rem;
  padding-inline: 0.4rem;
}

.decision p {
  margin: 0;
}
