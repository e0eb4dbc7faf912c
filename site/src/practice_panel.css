.shelves {
  display: grid;
  flex: 1 1 42rem;
  grid-template-columns: repeat(8, minmax(0, 1fr));
  gap: 0.2rem;
}

.sips {
  display: grid;
  flex: 1 1 20rem;
  grid-template-columns: auto repeat(9, minmax(0, 1fr));
  align-items: center;
  gap: 0.2rem;
  color: var(--soft-ink);
  font-size: 0.8rem;
}

button {
  gap: 0.15rem;
  min-width: 0;
  min-height: 2.25rem;
  padding: 0;
  border-radius: 0.5rem;
  font-size: 0.75rem;
  white-space: nowrap;
}

button[aria-pressed="true"] {
  background: var(--deep-water);
  color: var(--cream);
}

button :global(svg) {
  width: 0.7rem;
  height: 0.7rem;
}

@media (max-width: 46rem) {
  .shelves {
    grid-template-columns: repeat(4, minmax(0, 1fr));
  }
}

@media (max-height: 44rem) {
  button {
    min-height: 1.875rem;
  }
}

@media (max-height: 30rem) and (orientation: landscape) {
  .shelves {
    grid-template-columns: repeat(3, minmax(0, 1fr));
  }

  .sips {
    grid-template-columns: repeat(5, minmax(0, 1fr));
    text-align: center;
  }
}
