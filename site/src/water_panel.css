.drops {
  display: grid;
  grid-template-columns: repeat(8, minmax(0, 1fr));
  height: 2.25rem;
}

.drops button {
  display: grid;
  place-items: center;
  min-width: 0;
  min-height: 0;
  padding: 0;
  border-radius: 0.5rem;
  color: var(--soft-ink);
  touch-action: manipulation;
}

.drops :global(svg) {
  width: min(1.6rem, 100%);
  height: 1.6rem;
  fill: transparent;
  transition: fill 0.6s, color 0.6s;
}

.drops .full :global(svg) {
  color: var(--water);
  fill: #5fbff0;
}

.drops [aria-pressed="true"] {
  background: #cfeafa;
  box-shadow: inset 0 0 0 2px var(--deep-water);
}

.drops [aria-disabled="true"] {
  opacity: 0.4;
}
