.toolbar {
  display: flex;
  gap: 0.15rem;
}

.toolbar [aria-pressed="true"] {
  background: var(--sand);
  color: var(--ink);
}

@media (max-width: 56rem) {
  .toolbar span {
    display: none;
  }

  .toolbar > button {
    width: 2.25rem;
    min-width: 0;
    padding: 0;
  }
}
