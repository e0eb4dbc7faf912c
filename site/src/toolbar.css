.toolbar {
  display: flex;
  gap: 0.15rem;
}

.toolbar [aria-pressed="true"] {
  background: var(--sand);
  color: var(--ink);
}

.toolbar [aria-label="Practice"][aria-pressed="true"] {
  background: var(--deep-water);
  color: var(--cream);
}

@media (max-width: 56rem) {
  .toolbar span {
    display: none;
  }

  .toolbar > button {
    width: 2.25rem;
    min-width: 0;
    padding: 0;
  }
}

@media (max-width: 26rem) {
  .toolbar {
    gap: 0;
  }

  .toolbar > button {
    width: 2.1rem;
  }
}
