.ledger {
  font-size: 0.88rem;
  font-variant-numeric: tabular-nums;
}

.ledger :global(tr:has([aria-current="true"])) {
  --row-background: var(--muted);
}

.ledger :global([role="tabpanel"]) {
  padding-top: 0.75rem;
}

.link {
  white-space: nowrap;
  color: inherit;
  font-weight: inherit;
}

.unsure {
  color: var(--sulfur);
  font-weight: 600;
}
