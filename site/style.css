@import "stet/look";

@palette { color: #c8481a; gray: warm }

:root {
  --font-size: 15px;
  --font-heading: "Iowan Old Style", Charter, "Bitstream Charter", Georgia, serif;
  --mono: ui-monospace, "SF Mono", Menlo, Consolas, "DejaVu Sans Mono", monospace;
}

/* The station is always ember, its neighbor ice, a pin moss, and whatever is unverified sulfur. */
:root,
.dark {
  --ember: light-dark(#c8481a, #ff9159);
  --ice: light-dark(#136f96, #6fcdf0);
  --moss: light-dark(#2c7a35, #9be07c);
  --sulfur: light-dark(#8a6400, #f0cf52);
  --doubt: #e9b91f;
  --doubt-wash: light-dark(#fbf0c8, #3a3114);
  --panel: light-dark(#fff, #1c1a1a);
  --basalt: #14161b;
}

body {
  background: light-dark(#f6f3ee, #100f10);
}

.station { --side: var(--ember) }
.neighbor { --side: var(--ice) }

.masthead {
  display: flex;
  flex-wrap: wrap;
  align-items: center;
  justify-content: space-between;
  gap: 0.75rem 2rem;
  padding: 0.85rem max(1.5rem, (100vw - 100rem) / 2 + 1.5rem);
  color: var(--foreground);
  background: radial-gradient(40rem 7rem at 12rem 130%, #ff6a2a38, transparent), var(--basalt);
}

.masthead h1 {
  margin: 0;
  font: 500 1.55rem/1.2 var(--font-heading);
}

.masthead h1 span { color: var(--side) }

.masthead p {
  margin: 0;
  font-size: 0.85rem;
}

.masthead .row { --gap: 0.4rem }

.bench {
  display: grid;
  grid-template-columns: 20rem minmax(0, 1fr);
  gap: 2rem;
  max-width: 100rem;
  margin: auto;
  padding: 1.5rem 1.5rem 4rem;
}

.findings {
  display: grid;
  grid-area: 1 / 2;
  grid-template-columns: minmax(0, 1fr);
  align-content: start;
  gap: 1rem;
  transition: opacity 0.15s;
}

/* The delay keeps a quick match from making the page flicker. */
.findings.stale {
  opacity: 0.45;
  transition-delay: 0.4s;
}

.panel {
  min-width: 0;
  padding: 0.85rem 1rem;
  border: 1px solid var(--border);
  border-radius: 0.75rem;
  color: var(--foreground);
  background: var(--panel);
}

.panel > header {
  display: flex;
  flex-wrap: wrap;
  align-items: center;
  justify-content: space-between;
  gap: 0.5rem 1rem;
}

.panel h3 {
  margin: 0;
  font: 650 1rem var(--font-sans);
}

.chart {
  display: block;
  width: 100%;
  overflow: visible;
  user-select: none;
}

.chart text {
  fill: var(--muted-foreground);
  font-size: 0.75rem;
}

.stretched path {
  vector-effect: non-scaling-stroke;
  stroke-linecap: round;
  stroke-linejoin: round;
}

:where(.grid) { stroke: color-mix(in srgb, var(--border), transparent 35%) }
.time-axis text { text-anchor: middle }

rect.unverified {
  fill: var(--doubt);
  opacity: 0.2;
}

.legend {
  display: flex;
  flex-wrap: wrap;
  gap: 0.2rem 1.1rem;
  margin: 0.25rem 0 0;
  padding: 0;
  font-size: 0.78rem;
  color: var(--muted-foreground);
}

.legend li {
  display: flex;
  align-items: center;
  gap: 0.35rem;
  margin: 0;
}

.legend li::before {
  content: "";
  width: 0.9rem;
  height: 0.75rem;
}

@media (width < 60rem) {
  .masthead { padding-inline: 0.85rem }

  .bench {
    grid-template-columns: minmax(0, 1fr);
    padding-inline: 0.85rem;
  }

  .findings { grid-area: auto }
}

@media (width < 30rem) {
  .masthead .row { --gap: 0.25rem }

  .masthead .row > button:not(.icon) {
    padding-inline: 0.5rem;
    font-size: 0.85rem;
  }

  .masthead .primary svg { display: none }
}
