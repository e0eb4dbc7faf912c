.progress {
  display: flex;
  align-items: center;
  gap: 0.6rem;
}

.progress p {
  display: grid;
  margin: 0;
  font-size: 0.85rem;
  line-height: 1.25;
  white-space: nowrap;
}

.stairs {
  display: flex;
  align-items: end;
  gap: 2px;
  height: 2rem;
}

.stairs i {
  width: clamp(0.2rem, 1vw, 0.75rem);
  border-radius: 2px;
  background: var(--sand);
  transition: background 0.4s;
}

.stairs .reached {
  background: var(--leaf);
}

.victory {
  position: absolute;
  inset: auto 0.75rem 0.75rem;
  display: grid;
  gap: 0.15rem;
  max-width: 24rem;
  max-height: calc(100% - 1rem);
  overflow-y: auto;
  margin-inline: auto;
  padding: 1rem 1.25rem;
  border-radius: 1rem;
  background: var(--cream);
  box-shadow: 0 0.5rem 2rem rgb(39 54 63 / 0.3);
  text-align: center;
}

.victory > * {
  margin: 0;
}

.victory h2 {
  color: var(--tomato);
  font-size: 1.5rem;
  font-weight: 800;
}

.victory button {
  margin-top: 0.5rem;
}

.bests {
  display: grid;
  grid-template-columns: 1fr 1fr;
  gap: 0.5rem;
  margin: 0.25rem 0 0.75rem;
  text-align: center;
}

.bests div {
  padding: 0.25rem;
  border-radius: 0.5rem;
  background: #f7eedb;
}

.bests dt {
  color: var(--soft-ink);
  font-size: 0.8rem;
}

.bests dd {
  margin: 0;
  color: var(--ink);
  font-weight: 700;
}

/* The result stays low, so that the bottle shows above it. */
.victory .bests {
  grid-template-columns: auto auto;
  margin: 0;
}

.victory .bests div,
.verdicts {
  display: flex;
  flex-wrap: wrap;
  align-items: baseline;
  justify-content: center;
  gap: 0 0.3rem;
  padding: 0.1rem;
}

.verdicts p {
  margin: 0;
}

@media (max-width: 40rem), (max-height: 30rem) {
  .stairs {
    display: none;
  }

  .progress p {
    font-size: 0.75rem;
  }

  .victory {
    padding: 0.6rem;
    font-size: 0.85rem;
  }

  .victory h2 {
    font-size: 1.15rem;
  }
}

/* Forced colors replace the stairs' own, so a step is hollow until it's reached. */
@media (forced-colors: active) {
  .stairs i {
    border: 1px solid CanvasText;
  }

  .stairs .reached {
    background: CanvasText;
  }
}
