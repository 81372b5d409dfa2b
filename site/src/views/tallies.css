.tallies {
  display: grid;
  grid-template-columns: repeat(auto-fit, minmax(min(100%, 280px), 1fr));
  gap: 12px;
}

/* Each factor gets a column, so the suspects that share a tray share a row. */
@media (width >= 960px) {
  .tallies {
    grid-auto-flow: column;
    grid-template: auto auto / repeat(3, minmax(0, 1fr));
  }
}

article {
  display: grid;
  align-content: space-between;
  gap: 8px;
  padding: 12px 14px 10px;
  border: 1px solid var(--border);
  border-radius: 14px;
  background: #ffffff06;
}

.guilty {
  border-color: var(--primary);
}

header {
  display: grid;
  grid-template-columns: minmax(0, 1fr) 72px;
  gap: 4px;
}

header :global(canvas) {
  width: 84px;
  max-width: none;
  margin: -6px;
  aspect-ratio: 1;
}

h3 {
  font-size: 1.35rem;
}

article:not(.guilty) .ruling:not(.exact) {
  color: var(--muted-foreground);
}

figure {
  margin: 0;
}

svg {
  display: block;
  width: 100%;
  border-radius: 6px;
  background: #0004;
}

circle {
  fill: currentColor;
}

.margin {
  fill: var(--primary);
  fill-opacity: 0.2;
}

.average {
  stroke: var(--primary);
  stroke-width: 2;
}

.zero,
.telling {
  stroke: currentColor;
  stroke-opacity: 0.35;
}

.telling {
  stroke-dasharray: 3 4;
}

text {
  fill: var(--muted-foreground);
  font-size: 11px;
}

figcaption {
  margin: 6px 0 0;
}

figcaption,
.key {
  color: var(--muted-foreground);
  font-size: 0.85rem;
}

.key {
  margin-top: -10px;
}
