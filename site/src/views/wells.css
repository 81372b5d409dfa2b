.tray {
  display: grid;
  grid-template-columns: repeat(12, minmax(0, 1fr));
  gap: 10px 4px;
  margin: 0;
  padding: 12px 10px;
  border-radius: 14px;
  background:
    repeating-linear-gradient(178deg, #0000 0 5px, #0000001a 6px 7px, #0000 8px 13px),
    linear-gradient(#3a281a, #281b12);
  box-shadow: inset 0 0 0 1px #ffffff14;
  list-style: none;
}

li,
button {
  display: flex;
  flex-direction: column;
  align-items: center;
  gap: 0;
  margin: 0;
  text-align: center;
  white-space: normal;
}

.well {
  display: grid;
  place-items: center;
  width: 66px;
  height: 66px;
  border-radius: 50%;
  background: radial-gradient(circle at 55% 62%, #6a665c, #37342f 75%);
  box-shadow: inset 2px 4px 8px #000c, 0 1px 0 #ffffff24;
  color: #d6cebf;
  font: 1.15rem var(--font-heading);
}

.well :global(canvas) {
  width: 70px;
  max-width: none;
  height: 70px;
  margin: -2px;
}

button:hover .well {
  outline: 2px solid #fff4;
}

.shown button .well {
  outline: 2px solid var(--primary);
}

strong {
  margin-top: 4px;
  font-size: 0.9rem;
}

small {
  color: #cbbfad;
  font-size: 0.75rem;
  line-height: 1.2;
  white-space: pre-line;
}

@media (width < 960px) {
  .tray {
    grid-template-columns: repeat(6, minmax(0, 1fr));
  }
}

@media (width < 500px) {
  .tray {
    grid-template-columns: repeat(4, minmax(0, 1fr));
  }
}
