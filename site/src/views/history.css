.history {
  display: grid;
  grid-template-columns: minmax(0, 1fr);
  align-items: start;
  gap: 12px 32px;
  padding-top: 18px;
  border-top: 1px solid var(--border);
}

figure,
figcaption {
  margin: 0;
}

h3 {
  color: var(--foreground);
  font-size: 1.35rem;
}

.chart {
  display: grid;
  grid-template-columns: auto minmax(0, 1fr);
  gap: 8px;
  height: 150px;
  margin: 20px 0 28px;
  color: var(--muted-foreground);
  font-size: 0.75rem;
  line-height: 1;
}

.axis {
  display: flex;
  flex-direction: column;
  justify-content: space-between;
  margin-block: -0.5em;
  text-align: end;
}

.bars {
  display: flex;
  border-block: 1px solid var(--border);
  background: linear-gradient(var(--border) 0 0) center / 100% 1px no-repeat;
}

.tray-bar {
  position: relative;
  display: flex;
  flex: 1;
  align-items: end;
  justify-content: center;
  max-width: 64px;
}

/* An exact tray still gets a sliver. */
.bar {
  width: 68%;
  min-height: 2px;
  border-radius: 3px 3px 0 0;
  background: var(--primary);
  forced-color-adjust: none;
}

.tray-bar span {
  position: absolute;
  top: calc(100% + 7px);
}

/* The newest tray keeps its number, and so does every fifth one before it. */
.crowded .tray-bar:not(:nth-last-child(5n + 1)) span {
  display: none;
}

@media (width >= 960px) {
  .history {
    grid-template-columns: minmax(0, 2fr) minmax(0, 3fr);
  }

  figure {
    position: sticky;
    top: 64px;
  }
}

/* All four columns fit on a phone, so that the trays can be compared down the page. */
@media (width < 560px) {
  .history :global(table) {
    font-size: 0.85rem;
  }

  .history :global(th),
  .history :global(th *) {
    white-space: normal;
  }

  .history :global(th),
  .history :global(td) {
    min-width: 0;
    padding-inline: 6px;
  }
}
