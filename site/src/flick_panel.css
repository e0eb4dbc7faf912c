.meter {
  --needle-width: 0.6rem;
  position: relative;
  display: grid;
  align-items: center;
  height: 2.25rem;
}

.meter input {
  appearance: none;
  width: 100%;
  height: 1.25rem;
  min-height: 0;
  margin: 0;
  border-radius: 0.4rem;
  background: linear-gradient(to right, #f8e7c6, #f0b43c, #ee7a55);
  opacity: 1;
}

.meter input:disabled {
  cursor: default;
}

.meter input::-webkit-slider-runnable-track {
  height: 1.25rem;
  background: none;
}

.meter input::-webkit-slider-thumb {
  appearance: none;
  width: var(--needle-width);
  height: 2rem;
  margin-top: -0.375rem;
  border: 2px solid var(--cream);
  border-radius: 0.3rem;
  background: var(--ink);
  box-shadow: none;
}

.meter input::-moz-range-thumb {
  box-sizing: border-box;
  width: var(--needle-width);
  height: 2rem;
  border: 2px solid var(--cream);
  border-radius: 0.3rem;
  background: var(--ink);
}

.marks {
  position: absolute;
  inset: 0 calc(var(--needle-width) / 2);
  pointer-events: none;
}

.marks i {
  position: absolute;
  top: 50%;
  width: 0.7rem;
  height: 0.8rem;
  background: #8c2a18;
  translate: -50% -50%;
}

.marks .harder {
  clip-path: polygon(0 0, 100% 50%, 0 100%);
  translate: 0 -50%;
}

.marks .gentler {
  clip-path: polygon(100% 0, 0 50%, 100% 100%);
  translate: -100% -50%;
}

.marks .other {
  clip-path: circle(35%);
}

.star,
.marks .star {
  background: var(--leaf);
  clip-path: polygon(
    50% 0, 64% 32%, 100% 37%, 73% 61%, 81% 100%, 50% 80%, 19% 100%, 27% 61%, 0 37%, 36% 32%
  );
}

.marks .star {
  width: 1.25rem;
  height: 1.2rem;
}

.ends {
  display: flex;
  justify-content: space-between;
}

.ends .star {
  width: 0.7rem;
  height: 0.7rem;
  margin-right: 0.25rem;
}

#landed-flick {
  display: flex;
  align-items: center;
  color: var(--leaf);
  font-weight: 700;
  white-space: nowrap;
}

.primary {
  touch-action: none;
  -webkit-touch-callout: none;
}

/* Forced colors replace any background that isn't one of the theme's own. */
@media (forced-colors: active) {
  .meter input {
    border: 1px solid CanvasText;
  }

  .marks i,
  .star,
  .marks .star {
    background: CanvasText;
  }
}
