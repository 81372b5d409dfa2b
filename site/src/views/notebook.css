.notebook {
  width: min(1100px, 100vw - 32px);
  max-width: none;
  max-height: calc(100dvh - 32px);
  padding: 0;
  overscroll-behavior: contain;
}

/* The way out stays in sight, however far the notebook is scrolled. */
header {
  position: sticky;
  top: 0;
  z-index: 3;
  display: flex;
  align-items: center;
  justify-content: space-between;
  margin: 0;
  padding: 6px 10px 6px 24px;
  border-bottom: 1px solid var(--border);
  background: inherit;
}

[tabindex] {
  outline: none;
}

.pages {
  display: grid;
  grid-template-columns: minmax(0, 1fr);
  gap: 22px;
  margin: 0;
  padding: 22px 24px 24px;
}

hgroup {
  scroll-margin-top: 80px;
  text-align: center;
}

h2 {
  font-size: clamp(1.55rem, 4vw, 2.2rem);
  line-height: 1.15;
  text-wrap: balance;
}

.blank {
  margin-top: 8px;
  color: var(--primary-text);
}

.clear {
  justify-self: end;
}

@media (width < 560px), (height < 500px) {
  .notebook {
    width: 100vw;
    height: 100dvh;
    max-height: none;
    margin: 0;
    border: 0;
    border-radius: 0;
  }

  header {
    padding: 2px 6px 2px 12px;
  }

  .pages {
    padding: 16px 12px 24px;
  }
}
