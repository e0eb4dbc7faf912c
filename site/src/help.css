p {
  color: var(--ink);
}
