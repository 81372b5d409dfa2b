.findings {
  display: grid;
  grid-template-columns: repeat(auto-fit, minmax(min(100%, 310px), 1fr));
  gap: 12px;
}

article {
  padding: 14px 18px;
  border: 1px solid var(--border);
  border-radius: 14px;
  background: #23211e;
}

.guilty {
  border-color: var(--primary);
}

header {
  display: flex;
  align-items: center;
  justify-content: space-between;
}

h3 {
  font-size: 1.5rem;
}

figure {
  display: grid;
  flex: 0 0 56%;
  grid-template-columns: 1fr 1fr;
  max-width: 220px;
  margin: 0 -6px 0 0;
}

figure :global(canvas) {
  width: 100%;
  aspect-ratio: 1;
}

figcaption {
  grid-column: 1 / -1;
  margin: -8px 0 0;
  font-size: 0.75rem;
  text-align: center;
}

.verdict {
  margin: 12px 0 8px;
}

ul {
  margin: 0;
  padding: 0;
}

li {
  display: grid;
  grid-template-columns: 7.4rem minmax(0, 1fr) 3.9rem;
  align-items: center;
  margin: 0;
  font-size: 0.87rem;
}

.wearer,
article:not(.guilty) .verdict {
  color: var(--muted-foreground);
}

svg {
  width: 100%;
  height: 26px;
  fill: currentColor;
}

line {
  stroke: #fff6;
  vector-effect: non-scaling-stroke;
}

strong {
  text-align: end;
}
