@import "stet/look";

@palette { color: #e0b35c; gray: warm }

:root {
  --font-size: 15px;
  --font-heading: "Iowan Old Style", "Palatino Linotype", Palatino, Georgia, "Liberation Serif", serif;
  --stage-height: clamp(290px, min(100vh - 430px, 42vw), 500px);
  --over: #f2a069;
  --early: #86bdf0;
  --exact: #9fd68f;
}

main {
  display: grid;
  grid-template-columns: minmax(0, 1fr);
  gap: 14px;
  max-width: 1180px;
  margin: 0 auto;
  padding: 14px 20px 48px;
}

h1,
h2,
h3,
p {
  margin: 0;
}

h1,
h2,
h3 {
  font-family: var(--font-heading);
  font-weight: 400;
  letter-spacing: 0;
}

.masthead {
  display: flex;
  align-items: center;
  gap: 4px;
  padding-bottom: 8px;
  border-bottom: 1px solid var(--border);
}

.masthead h1 {
  margin-right: auto;
  font-size: clamp(1.15rem, 4.6vw, 1.6rem);
}

.masthead em {
  color: var(--primary-text);
}

/* A reload may bring the page back scrolled past its top. */
main > .alert {
  position: sticky;
  top: 0;
  z-index: 1;
  display: block;
}

.eyebrow {
  color: var(--primary-text);
  font-size: 0.75rem;
  letter-spacing: 0.1em;
  text-transform: uppercase;
}

.thumbnail {
  filter: drop-shadow(2px 3px 3px #000b);
}

.over {
  color: var(--over);
}

.early {
  color: var(--early);
}

.exact {
  color: var(--exact);
}

@media (width < 560px) {
  :root {
    --stage-height: clamp(47vw, (100svh - 370px) / 2, 70vw);
  }

  main {
    gap: 10px;
    padding: 8px 12px 32px;
  }
}

/* A phone held sideways. The bench and the stage have rules for it too. */
@media (width >= 560px) and (height < 500px) {
  main {
    --above-bench: 44px;
    gap: 5px;
    padding: 4px 12px 32px;
  }

  main:has(> .alert) {
    --above-bench: 75px;
  }

  main:has(> .alert p + p) {
    --above-bench: 83px;
  }

  main > .alert {
    padding-block: 2px;
    font-size: 0.85rem;
  }

  main > .alert:has(p + p) {
    font-size: 0.75rem;
    line-height: 1.1;
  }

  .masthead {
    --control-height: 34px;
    padding-bottom: 0;
  }

  .masthead h1 {
    font-size: 1.15rem;
  }
}
