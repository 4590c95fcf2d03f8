.batches {
  --background: var(--card);
}

.badge {
  margin-inline: 0.4rem 0;
}
