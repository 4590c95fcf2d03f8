.batches {
  --background: var(--card);
}
