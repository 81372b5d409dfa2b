.stage {
  position: relative;
  margin: 0;
  overflow: hidden;
  border-radius: 14px;
  background: #1d1d1d;
}

.scene {
  position: relative;
  height: var(--stage-height);
  overflow: hidden;
  cursor: grab;
  touch-action: none;
  user-select: none;
}

.scene:active {
  cursor: grabbing;
}

.tabletop,
.pebble,
[role="alert"] {
  position: absolute;
  top: 50%;
  left: 50%;
  translate: -50% -50%;
}

.tabletop {
  width: 100%;
  height: 100%;
  object-fit: cover;
}

/* This gives the pebble the same scale as its shadow. */
.pebble {
  width: calc(0.96 * var(--stage-height));
  max-width: none;
  height: 96%;
}

figcaption {
  position: absolute;
  inset: 12px 14px;
  display: grid;
  grid-template-columns: 1fr auto;
  align-content: space-between;
  align-items: end;
  margin: 0;
  color: var(--foreground);
  text-shadow: 0 1px 4px #000;
  pointer-events: none;
}

strong {
  font: 1.2rem var(--font-heading);
}

.step {
  padding: 2px 11px;
  border-radius: 99px;
  background: #000a;
  font-size: 0.9rem;
  font-variant-numeric: tabular-nums;
}

.look {
  font-size: 0.85rem;
}

figcaption :global(.window) {
  justify-self: end;
  width: 56px;
  height: 56px;
  border-radius: 8px;
}

@media (width < 820px) {
  figcaption {
    inset: 8px 10px;
  }

  .look {
    font-size: 0.75rem;
  }

  figcaption :global(.window) {
    width: 40px;
    height: 40px;
  }
}

/* On a phone held sideways, the labels move to the side, since they'd cover so small a pebble. */
@media (width >= 560px) and (height < 500px) {
  .scene {
    height: 100%;
    margin-left: 7rem;
  }

  .pebble {
    width: auto;
    aspect-ratio: 1;
  }

  figcaption {
    inset: 6px auto 6px 8px;
    grid-template-rows: auto auto 1fr auto;
    grid-template-columns: 6rem;
    justify-items: start;
    gap: 2px;
  }

  strong {
    font-size: 1.05rem;
  }

  .step {
    padding-block: 0;
    font-size: 0.8rem;
  }

  .look {
    font-size: 0.7rem;
    line-height: 1.15;
  }

  figcaption :global(.window) {
    justify-self: start;
    width: 32px;
    height: 32px;
  }
}
