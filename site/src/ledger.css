.ledger {
  font-size: 0.88rem;
  font-variant-numeric: tabular-nums;
}

.ledger :global(tr:has([aria-current="true"])) {
  --row-background: var(--muted);
}

.ledger :global([role="tabpanel"]) {
  padding-top: 0.75rem;
}

/* All eight columns have to fit beside the lists, in a window 1280 pixels wide. */
.ledger :global(:is(th, td)) {
  padding-inline: 0.45rem;
}

/* The table's own "wrap" keeps a column too wide for that. */
.ledger :global(td:is(.folds, .breaks)) {
  white-space: normal;
}

/* A strength can have some twenty digits. */
.ledger :global(td.breaks) {
  overflow-wrap: anywhere;
}

.date {
  white-space: nowrap;
}

.reason {
  display: inline-block;
}

.link {
  display: inline;
  white-space: normal;
  text-align: start;
  color: inherit;
  font-weight: inherit;
}

.unsure {
  color: var(--sulfur);
  font-weight: 600;
}
