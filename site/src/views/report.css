.report {
  display: grid;
  justify-items: center;
  gap: 16px;
  padding: 18px 0 4px;
  text-align: center;
}

h2 {
  max-width: 22em;
  margin-top: -10px;
  outline: none;
  font-size: clamp(1.7rem, 5vw, 2.6rem);
  line-height: 1.15;
  text-wrap: balance;
}

dl {
  display: grid;
  grid-template-columns: repeat(4, 1fr);
  gap: 12px;
  margin: 0;
}

dl div {
  display: flex;
  flex-direction: column-reverse;
  justify-content: start;
}

dd {
  margin: 0;
  font: 2rem / 1.1 var(--font-heading);
}

dt,
p {
  color: var(--muted-foreground);
  font-size: 0.87rem;
}

.from-notebook {
  color: var(--primary-text);
  font: 1.25rem / 1.3 var(--font-heading);
  text-wrap: balance;
}

.row {
  justify-content: center;
}

button {
  height: 42px;
  padding-inline: 18px;
}
