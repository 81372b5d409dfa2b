.workbench {
  display: grid;
  grid-template-columns: minmax(0, 1fr) auto;
  align-items: end;
  row-gap: 12px;
}

h2 {
  font-size: clamp(1.3rem, 5vw, 1.75rem);
  line-height: 1.2;
}

.brief p {
  color: var(--muted-foreground);
}

.disguises {
  display: flex;
  flex-wrap: wrap;
  justify-content: end;
  gap: 5px 6px;
  width: 21rem;
  max-width: 100%;
}

.disguises p {
  width: 100%;
  color: var(--muted-foreground);
  font-size: 0.85rem;
  text-align: end;
}

.disguises button {
  border-radius: 99px;
}

.disguises [aria-pressed="true"] {
  background: var(--foreground);
  color: var(--background);
}

.stages,
.controls {
  grid-column: 1 / -1;
}

.drag-hint {
  position: absolute;
  top: 50%;
  left: 50%;
  translate: -50% -50%;
  display: flex;
  align-items: center;
  gap: 6px;
  padding: 5px 13px;
  border: 1px solid var(--border);
  border-radius: 99px;
  background: var(--background);
  font-size: 0.85rem;
  white-space: nowrap;
  pointer-events: none;
}

.stages {
  position: relative;
  display: grid;
  grid-template-columns: 1fr 1fr;
  gap: 12px;
}

.controls {
  display: flex;
  align-items: center;
  gap: 8px 22px;
  padding: 10px 18px;
  border: 1px solid var(--border);
  border-radius: 14px;
  background: var(--card);
}

.controls > button {
  min-width: 12.5rem;
  height: 46px;
  font-size: 1.05rem;
}

@media (width < 820px) {
  .disguises {
    grid-column: 1 / -1;
    order: 1;
    justify-content: center;
    width: auto;
  }

  .disguises p {
    text-align: center;
  }
}

@media (width < 560px) {
  .stages {
    grid-template-columns: 1fr;
    gap: 6px;
  }

  .drag-hint {
    translate: -50% -35%;
    padding: 1px 10px;
    font-size: 0.75rem;
  }

  /* There's always room for two lines, so the pebbles stay put when the words change. */
  .brief p {
    min-height: 2lh;
    font-size: 0.9rem;
  }

  .controls {
    flex-direction: column;
    align-items: stretch;
    padding: 10px;
  }
}

/* On a phone held sideways, the pebbles get whatever height the words and the controls leave. A
   narrow window limits that, so that each pebble still fits beside its labels. */
@media (width >= 560px) and (height < 500px) {
  .workbench {
    grid-template-rows: minmax(48px, auto) minmax(0, 1fr) auto;
    row-gap: 5px;
    height: min(100svh - var(--above-bench) - 4px, 50vw - 16px);
  }

  .brief {
    display: flex;
    flex-wrap: wrap;
    align-items: baseline;
    align-self: center;
    column-gap: 10px;
  }

  h2 {
    font-size: 1.2rem;
  }

  .brief p {
    width: 100%;
    font-size: 0.8rem;
  }

  .disguises {
    grid-column: auto;
    order: 0;
    justify-content: end;
    row-gap: 0;
    width: 16rem;
  }

  .disguises p {
    font-size: 0.75rem;
    text-align: end;
  }

  .disguises button {
    --control-height: 30px;
    font-size: 0.85rem;
  }

  .stages {
    align-self: stretch;
    gap: 6px;
  }

  /* The hint would cover the pebbles, so it has the differences' place until they need it. */
  .drag-hint {
    inset: -53px 0 auto auto;
    translate: none;
    padding: 1px 10px;
    font-size: 0.75rem;
  }

  .disguises + .stages .drag-hint {
    display: none;
  }

  .controls {
    column-gap: 12px;
    padding: 2px 10px;
  }

  .controls > button {
    min-width: 10.5rem;
    font-size: 0.95rem;
  }
}
