.ribbon {
  border-color: light-dark(var(--basalt), #2a2d36);
  background: var(--basalt);
}

h3 small {
  margin-inline-start: 0.6rem;
  font-weight: 400;
  color: var(--muted-foreground);
}

.frame {
  position: relative;
  margin-top: 0.6rem;
  padding: 0 0.25rem 1.5rem 4.6rem;
}

footer {
  display: flex;
  align-items: center;
  justify-content: space-between;
  gap: 1rem;
}

footer p {
  margin: 0;
  font-size: 0.8rem;
  color: var(--muted-foreground);
}

footer > :global(div) {
  position: static;
}

.chart {
  height: 13rem;
  cursor: grab;
  touch-action: pan-y;
}

.chart:active {
  cursor: grabbing;
}

.track-name {
  position: absolute;
  left: 0;
  top: 2rem;
  font-size: 0.8rem;
  font-weight: 600;
  color: var(--side);
}

.track-name.neighbor {
  top: 9.8rem;
}

path {
  fill: none;
}

.threads {
  stroke: #fff;
  stroke-opacity: 0.42;
}

.pinned {
  stroke: var(--moss);
  stroke-width: 3;
}

.track {
  stroke: var(--side);
}

.ground {
  stroke-opacity: 0.5;
}

.paired {
  stroke-width: 1.4;
}

.lone {
  stroke: #8b8f9c;
}

.faint {
  stroke-opacity: 0.4;
}

.halo {
  stroke: var(--side);
  stroke-width: 34;
  stroke-opacity: 0.3;
}

.chosen {
  stroke: #fff;
  stroke-width: 1.75;
}

.chosen.tried {
  stroke-dasharray: 3 6;
}

.listen {
  margin-inline-start: auto;
}

.playhead {
  stroke: var(--sulfur);
  stroke-width: 2;
}

@media (width < 40rem) {
  .frame {
    margin-top: 1.2rem;
    padding-inline: 0;
  }

  .track-name {
    top: -0.5rem;
  }

  .track-name.neighbor {
    top: 11.9rem;
  }

  .listen {
    order: 1;
  }
}
