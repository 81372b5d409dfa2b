.help {
  display: grid;
  gap: 12px;
}

h2 {
  outline: none;
  font-size: 1.6rem;
}

.samples {
  display: grid;
  grid-template-columns: repeat(4, minmax(0, 1fr));
  text-align: center;
}

figure,
figcaption {
  margin: 0;
}

figure :global(canvas) {
  width: 100%;
  aspect-ratio: 1;
}
