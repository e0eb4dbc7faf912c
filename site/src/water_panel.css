.drops {
  display: flex;
  align-items: center;
  justify-content: space-between;
  height: 2.25rem;
  color: var(--sand);
}

.drops :global(svg) {
  min-width: 0;
  flex: 0 1 1.6rem;
  height: 1.6rem;
  fill: transparent;
  transition: fill 0.6s, color 0.6s;
}

.drops :global(.full) {
  color: var(--water);
  fill: #5fbff0;
}
