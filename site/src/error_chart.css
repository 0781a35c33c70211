.frame {
  padding: 2.3rem 0.25rem 1.5rem 4.6rem;
}

.chart {
  height: 11.5rem;
  cursor: pointer;
  touch-action: pan-y;
}

.error-axis text {
  text-anchor: end;
}

.zero {
  stroke: var(--muted-foreground);
  stroke-opacity: 0.6;
}

.flag line {
  stroke: var(--muted-foreground);
  stroke-dasharray: 2 4;
}

.flag text {
  text-anchor: middle;
}

.flag.jump text {
  fill: var(--foreground);
  font-weight: 600;
}

.window {
  fill: var(--ice);
  fill-opacity: 0.14;
  stroke: var(--ice);
  stroke-opacity: 0.55;
  stroke-width: 2;
}

.band {
  fill: var(--foreground);
  opacity: 0.13;
}

.dots {
  stroke: var(--ember);
  stroke-width: 6;
  opacity: 0.8;
}

.pins {
  stroke: var(--moss);
  stroke-width: 11;
}

.fit {
  stroke: var(--foreground);
  stroke-width: 1.25;
}

.fit.unsure {
  stroke-dasharray: 2 4;
}

.key-pair::before {
  background: radial-gradient(circle, var(--ember) 3px, transparent 3.5px);
}

.key-pin::before {
  background: radial-gradient(circle, var(--moss) 5px, transparent 5.5px);
}

.key-fit::before {
  background: linear-gradient(transparent 45%, var(--foreground) 0 55%, transparent 0), var(--border);
}

.key-unverified::before {
  background: color-mix(in srgb, var(--doubt), transparent 70%);
}

.key-window::before {
  background: color-mix(in srgb, var(--ice), transparent 55%);
}

@media (width < 40rem) {
  .frame {
    padding: 2.5rem 0 1.5rem 3.6rem;
  }
}
