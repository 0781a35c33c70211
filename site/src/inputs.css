.inputs {
  display: grid;
  gap: 1.25rem;
  align-content: start;
  min-width: 0;
}

@media (width >= 60rem) and (height >= 61rem) {
  .inputs {
    position: sticky;
    top: 1rem;
    align-self: start;
  }
}

.list-field {
  display: grid;
  gap: 0.35rem;
  padding: 0;
  border: 0;
  text-align: start;
  min-width: 0;
}

.list-field header {
  display: flex;
  align-items: center;
  justify-content: space-between;
}

.list-field header label {
  display: flex;
  align-items: center;
  gap: 0.5rem;
  font-weight: 650;
}

.list-field header label::before {
  content: "";
  width: 0.65rem;
  height: 0.65rem;
  border-radius: 50%;
  background: var(--side);
}

textarea {
  field-sizing: fixed;
  width: 100%;
  height: 9.5rem;
  font: 0.78rem/1.55 var(--mono);
  white-space: pre;
  background: var(--panel);
}

.report,
.floor-report,
.settings p {
  margin: 0;
  font-size: 0.8rem;
  color: var(--muted-foreground);
}

.floor {
  display: grid;
  grid-template-columns: auto 1fr 6.5rem;
  align-items: baseline;
  column-gap: 0.4rem;
}

.floor label {
  font-size: 0.85rem;
  font-weight: 400;
}

.floor small {
  margin: 0;
  font-size: 0.8rem;
  color: var(--muted-foreground);
}

.floor :global(input) {
  width: 100%;
  min-height: 2rem;
  font-size: 0.85rem;
  text-align: end;
  background: var(--panel);
}

.sort-choice {
  font-size: 0.8rem;
  font-weight: 400;
}

.problems,
.unmatched {
  margin: 0;
  padding: 0.5rem 0.7rem;
  border-radius: var(--radius);
  font-size: 0.8rem;
  background: var(--doubt-wash);
}

.problems p {
  margin: 0;
}

.settings {
  display: grid;
  gap: 0.4rem;
}

.settings h2 {
  margin: 0;
  font: 650 0.9rem var(--font-sans);
}

.settings p + h2 {
  margin-top: 0.75rem;
}

.setting {
  display: grid;
  grid-template-columns: 1fr 4rem 0.5rem;
  align-items: center;
  gap: 0.4rem;
  font-size: 0.85rem;
  font-weight: 400;
}

.setting input {
  grid-column: 2;
  width: 100%;
  min-height: 2rem;
  text-align: end;
  background: var(--panel);
}

.unit {
  grid-column: 3;
  color: var(--muted-foreground);
}

.step {
  display: grid;
  grid-template-columns: 1fr 6.5rem;
  align-items: center;
  gap: 0.4rem;
  margin-top: 0.75rem;
}

.step label {
  font: 650 0.9rem var(--font-sans);
}

.step select {
  width: 100%;
  min-height: 2rem;
  font-size: 0.85rem;
  background-color: var(--panel);
}
