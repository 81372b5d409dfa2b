.tumbler {
  display: flex;
  flex: 1;
  align-items: center;
  gap: 10px;
}

svg {
  flex: none;
  width: 60px;
  margin-right: 6px;
}

.barrel {
  transition: rotate 0.6s ease-out;
}

button {
  flex: none;
  width: 42px;
  height: 42px;
  border-radius: 50%;
  touch-action: manipulation;
}

.dial {
  flex: 1;
  container-type: inline-size;
}

.grits,
.scale {
  display: grid;
  grid-auto-columns: minmax(0, 1fr);
  grid-auto-flow: column;
  justify-items: center;
  color: var(--muted-foreground);
  font-size: 0.78rem;
}

/* A label that's too wide for its quarter of the dial takes two lines. */
.grits {
  align-items: end;
  column-gap: 4px;
  text-align: center;
}

/* The thumb's middle has to run from the middle of the first number to that of the last. */
input {
  display: block;
  width: calc(95% + 22px);
  max-width: none;
  height: 28px;
  margin: 0 calc(2.5% - 11px);
  appearance: none;
  background: linear-gradient(90deg, #4d473f, #9a8d78 55%, #fff6df) center / 100% 6px no-repeat;
  cursor: pointer;
}

input::-webkit-slider-runnable-track {
  height: 22px;
  background: none;
}

input::-moz-range-track,
input::-moz-range-progress {
  background: none;
}

input::-webkit-slider-thumb {
  width: 22px;
  height: 22px;
  margin: 0;
  border: none;
  border-radius: 50%;
  background: radial-gradient(circle at 35% 30%, #fff 8%, #e8bd68 35%, #9a6f1f);
  box-shadow: 0 1px 4px #000;
  clip-path: none;
}

input::-moz-range-thumb {
  width: 22px;
  height: 22px;
  border: none;
}

.scale span {
  width: 22px;
  border-radius: 50%;
  line-height: 22px;
  text-align: center;
}

.current {
  color: var(--foreground);
  font-weight: 700;
}

.answer {
  color: var(--foreground);
  box-shadow: inset 0 0 0 1.5px var(--foreground);
}

.target {
  background: var(--exact);
  color: #10200f;
  font-weight: 700;
}

@container (width < 400px) {
  .scale span:not(.current, .answer, .target) {
    background: radial-gradient(circle, var(--muted-foreground) 1px, transparent 1.5px);
    color: transparent;
  }

  .grits {
    font-size: 0.68rem;
    line-height: 1.1;
  }
}

@media (width < 720px) {
  svg {
    display: none;
  }
}

@media (prefers-reduced-motion: reduce) {
  .barrel {
    transition: none;
  }
}

/* A high-contrast theme would drop the gradients that the slider is drawn with. */
@media (forced-colors: active) {
  input {
    forced-color-adjust: none;
    background-image: linear-gradient(CanvasText, CanvasText);
  }

  input::-webkit-slider-thumb {
    background: Highlight;
  }
}
