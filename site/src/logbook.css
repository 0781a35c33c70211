.logbook {
  display: flex;
  flex-wrap: wrap;
  align-items: start;
  gap: 1rem;
}

.logbook > * {
  flex: 1 1 22rem;
}

.logbook > :first-child {
  flex: 2 1 36rem;
}

ol,
ul {
  max-height: 32rem;
  margin: 0.5rem 0 0;
  padding: 0;
  overflow: auto;
  list-style: none;
  font-variant-numeric: tabular-nums;
}

li {
  display: flex;
  align-items: center;
  margin: 0;
}

.plain {
  display: flex;
  flex: 1;
  flex-wrap: wrap;
  align-items: baseline;
  justify-content: start;
  gap: 0 1rem;
  padding: 0.3rem 0.6rem;
  text-align: start;
}

.plain:hover {
  background: var(--muted);
}

.chapters li {
  border-inline-start: 3px solid var(--ember);
}

.chapters .break {
  border-inline-start: 3px dotted var(--muted-foreground);
}

.deed {
  min-width: 13rem;
}

.break .deed,
.rulings .deed {
  font-weight: 650;
}

.when,
.support {
  font-size: 0.85rem;
  color: var(--muted-foreground);
}

.support {
  margin-inline-start: auto;
}
