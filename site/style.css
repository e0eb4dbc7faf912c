@import "stet/look";

@palette { color: #c8432b; gray: warm }

:root {
  --font-sans: ui-rounded, "Nunito", system-ui, sans-serif;
  --font-heading: var(--font-sans);
  --radius: 12px;
  --ink: #27363f;
  --soft-ink: #5c6a70;
  --cream: #fffaf0;
  --sand: #eadcc0;
  --tomato: #c8432b;
  --leaf: #2b7a52;
  --amber: #f5b03e;
  --water: #1787c7;
  --deep-water: #11699b;
}

main {
  display: grid;
  grid-template: auto minmax(14rem, 1fr) auto / minmax(0, 1fr);
  height: 100dvh;
  background: var(--cream);
  color: var(--ink);
  -webkit-user-select: none;
  user-select: none;
}

main > header {
  display: flex;
  align-items: center;
  gap: 1.25rem;
  padding: 0.5rem 1.25rem;
  border-bottom: 2px solid var(--sand);
}

.practicing > header {
  border-color: var(--water);
  background: #cfeafa;
}

h1 {
  margin: 0 auto 0 0;
  font-size: 1.35rem;
  font-weight: 800;
  line-height: 1.1;
}

h1 em {
  display: inline-block;
  color: var(--tomato);
  font-style: normal;
  transform: translateY(-0.12em) rotate(-5deg);
}

.stage {
  position: relative;
}

.stage canvas {
  position: absolute;
  width: 100%;
  height: 100%;
  cursor: crosshair;
  touch-action: none;
}

/* A remark gets out of the way of an arc that's being dragged, unless it's about that arc. */
.stage:has(canvas:active) .commentary:not(.warning) {
  opacity: 0.15;
}

.dock {
  display: grid;
  grid-template-columns: minmax(0, 17rem) minmax(0, 26rem) minmax(0, 22rem);
  justify-content: center;
  gap: 0.75rem 2.5rem;
  padding: 0.75rem 1.25rem 1rem;
  border-top: 2px solid var(--sand);
}

.dock section {
  display: flex;
  flex-direction: column;
  gap: 0.25rem;
}

.dock .practice {
  flex-flow: row wrap;
  grid-column: 1 / -1;
  gap: 0.2rem 1.5rem;
}

.dock h2 {
  display: flex;
  align-items: baseline;
  justify-content: space-between;
  margin: 0;
  color: var(--soft-ink);
  font-size: 0.85rem;
  line-height: 1.4rem;
}

.dock h2 b {
  color: var(--ink);
  font-size: 1.05rem;
  font-variant-numeric: tabular-nums;
}

.dock section > button {
  min-height: 2.75rem;
  margin-top: auto;
  font-size: 1rem;
  font-weight: 700;
}

/* This lies over the middle of the flick's heading, so nothing moves as it comes and goes. */
.dock .flick {
  position: relative;
}

.dock .flick > .my-arc {
  position: absolute;
  inset: -0.25rem 2.5rem auto;
  min-height: 1.9rem;
  margin: 0;
  padding: 0 0.25rem;
  font-size: 0.75rem;
  line-height: 1.1;
  white-space: normal;
}

dialog.help {
  width: min(48rem, 100vw - 2rem);
  max-width: none;
}

dialog.help .shortcuts {
  columns: 2;
  column-gap: 2rem;
}

.note {
  margin: 0;
  color: var(--soft-ink);
  font-size: 0.8rem;
  line-height: 1.3;
}

@media (max-width: 60rem) {
  main > header {
    gap: 0.5rem;
    padding: 0.35rem 0.6rem;
  }

  .dock {
    column-gap: 1rem;
    padding: 0.5rem 0.75rem 0.75rem;
  }

  .dock .spin h2 {
    font-size: 0.75rem;
  }

  .dock .spin h2 b {
    font-size: 0.8rem;
    white-space: nowrap;
  }
}

/* On an upright phone, the flick gets a row of its own, under the thumb. */
@media (max-width: 40rem) {
  main {
    grid-template-rows: auto minmax(9rem, 1fr) auto;
  }

  h1 {
    font-size: 0.8rem;
  }

  /* The tally needs the title's room. */
  .practicing h1 {
    position: absolute;
    clip-path: inset(50%);
  }

  .practicing > header {
    justify-content: space-between;
  }

  .dock {
    grid-template-columns: minmax(0, 1fr) minmax(0, 1fr);
    row-gap: 0.4rem;
  }

  .dock .flick {
    grid-column: span 2;
    order: 1;

    /* A finger that's meant for My arc mustn't take a sip. */
    margin-top: 0.6rem;
  }

  /* The drops reach into the margins, so that each is wide enough for a finger. */
  .dock .water {
    margin-inline: -0.6rem;
    padding-inline: 0.6rem;
  }

  .dock .drops {
    margin-inline: -0.6rem;
  }

  /* These keep their height as their words change, so that the canvas doesn't jump. */
  .dock .water .note {
    min-height: 2.6em;
  }

  .dock .spin h2 {
    flex-direction: column;
    height: 2.4rem;
    line-height: 1.2rem;
  }
}

/* On a short one, practice's pickers need some of the panels' room. */
@media (max-width: 40rem) and (max-height: 44rem) {
  .practicing .dock .drops {
    height: 1.6rem;
  }

  .practicing .dock .chart .note {
    display: none;
  }
}

/* On the shortest, the throw's button comes first, and practice's row of sips does for the drops. */
@media (max-width: 40rem) and (max-height: 38rem) {
  .practicing .dock .drops,
  .practicing .dock .water .note,
  .practicing .dock .chart {
    display: none;
  }
}

/* On a phone that's on its side, the panels stand beside the kitchen. */
@media (max-height: 30rem) and (orientation: landscape) {
  main {
    grid-template: auto minmax(0, 1fr) / minmax(0, 1fr) 18rem;
  }

  main > header {
    grid-column: span 2;
  }

  .dock {
    grid-template-columns: minmax(0, 1fr);
    overflow-y: auto;
    border-top: none;
  }

  .dock .flick {
    grid-area: 1 / 1;
  }
}
