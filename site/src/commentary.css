/* The camera keeps arcs clear of this box, so it holds its height as the words change. */
.message {
  position: absolute;
  inset: 0 0.75rem auto;
  min-height: 4.5rem;
  padding-top: 0.75rem;
  pointer-events: none;
}

.commentary {
  display: grid;
  width: fit-content;
  margin: 0 auto;
  padding: 0.5rem 1.25rem;
  border-radius: 1rem;
  background: var(--ink);
  color: var(--cream);
  line-height: 1.35;
  text-align: center;
}

.commentary b {
  font-size: 1.15rem;
}

.cheer {
  background: var(--leaf);
}

.warning {
  background: var(--amber);
  color: var(--ink);
}

@media (max-width: 40rem), (max-height: 30rem) {
  .message {
    padding-top: 0.4rem;
  }

  .commentary {
    padding: 0.3rem 0.8rem;
    font-size: 0.8rem;
  }

  .commentary b {
    font-size: 0.95rem;
  }
}
