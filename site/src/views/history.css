.history {
  display: grid;
  grid-template-columns: minmax(0, 1fr);
  align-items: start;
  gap: 12px 32px;
  padding-top: 18px;
  border-top: 1px solid var(--border);
}

figure,
figcaption {
  margin: 0;
}

h3 {
  color: var(--foreground);
  font-size: 1.35rem;
}

.chart {
  display: grid;
  grid-template-columns: auto minmax(0, 1fr);
  gap: 8px;
  height: 150px;
  margin: 20px 0 28px;
  color: var(--muted-foreground);
  font-size: 0.75rem;
  line-height: 1;
}

.axis {
  display: flex;
  flex-direction: column;
  justify-content: space-between;
  margin-block: -0.5em;
  text-align: end;
}

.bars {
  display: flex;
  border-block: 1px solid var(--border);
  background: linear-gradient(var(--border) 0 0) center / 100% 1px no-repeat;
}

.tray-bar {
  position: relative;
  display: flex;
  flex: 1;
  align-items: end;
  justify-content: center;
  max-width: 64px;
}

/* An exact tray still gets a sliver. */
.bar {
  width: 68%;
  min-height: 2px;
  border-radius: 3px 3px 0 0;
  background: var(--primary);
  forced-color-adjust: none;
}

.tray-bar span {
  position: absolute;
  top: calc(100% + 7px);
}

/* The newest tray keeps its number, and so does every fifth one before it. */
.crowded .tray-bar:not(:nth-last-child(5n + 1)) span {
  display: none;
}

th {
  height: var(--control-height);
  padding-block: 0;
  line-height: 1.4;
  vertical-align: middle;
}

td {
  height: calc(var(--control-height) + 10px);
  padding-block: 4px;
  line-height: 1.3;
  vertical-align: middle;
}

/* The highlight reaches a little past the table's edges. */
@media (hover: hover) {
  tbody tr:hover {
    --highlight: color-mix(in srgb, var(--foreground) 3%, transparent);
    background: var(--highlight);
    box-shadow: -10px 0 var(--highlight), 10px 0 var(--highlight);
  }
}

@media (width >= 560px) {
  th {
    white-space: nowrap;
  }

  .suspects {
    padding-inline-start: 48px;
  }
}

@media (width >= 960px) {
  .history {
    grid-template-columns: minmax(0, 2fr) minmax(0, 3fr);
  }

  figure {
    position: sticky;
    top: 64px;
  }
}

/* All four columns fit on a phone, so that the trays can be compared down the page. */
@media (width < 560px) {
  table {
    font-size: 0.85rem;
  }

  th,
  td {
    padding-inline: 6px;
  }
}
