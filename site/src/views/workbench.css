.workbench {
  display: grid;
  grid-template-columns: minmax(0, 1fr) auto;
  align-items: end;
  row-gap: 12px;
}

h2 {
  font-size: clamp(1.3rem, 5vw, 1.75rem);
  line-height: 1.2;
}

.brief p {
  color: var(--muted-foreground);
}

.disguises {
  display: flex;
  flex-wrap: wrap;
  justify-content: end;
  gap: 5px 6px;
  width: 21rem;
  max-width: 100%;
}

.disguises p {
  width: 100%;
  color: var(--muted-foreground);
  font-size: 0.85rem;
  text-align: end;
}

.disguises button {
  border-radius: 99px;
}

.disguises [aria-pressed="true"] {
  background: var(--foreground);
  color: var(--background);
}

.stages,
.controls {
  grid-column: 1 / -1;
}

.drag-hint {
  position: absolute;
  top: 50%;
  left: 50%;
  translate: -50% -50%;
  display: flex;
  align-items: center;
  gap: 6px;
  padding: 5px 13px;
  border: 1px solid var(--border);
  border-radius: 99px;
  background: var(--background);
  font-size: 0.85rem;
  white-space: nowrap;
  pointer-events: none;
}

.stages {
  position: relative;
  display: grid;
  grid-template-columns: 1fr 1fr;
  gap: 12px;
}

.controls {
  display: flex;
  align-items: center;
  gap: 8px 22px;
  padding: 10px 18px;
  border: 1px solid var(--border);
  border-radius: 14px;
  background: var(--card);
}

.controls > button {
  min-width: 12.5rem;
  height: 46px;
  font-size: 1.05rem;
}

@media (width < 820px) {
  .disguises {
    grid-column: 1 / -1;
    order: 1;
    justify-content: center;
    width: auto;
  }

  .disguises p {
    text-align: center;
  }
}

@media (width < 560px) {
  .stages {
    grid-template-columns: 1fr;
    gap: 6px;
  }

  .drag-hint {
    translate: -50% -35%;
    padding: 1px 10px;
    font-size: 0.75rem;
  }

  /* There's always room for two lines, so the pebbles stay put when the words change. */
  .brief p {
    min-height: 2lh;
    font-size: 0.9rem;
  }

  .controls {
    flex-direction: column;
    align-items: stretch;
    padding: 10px;
  }
}
