.shifts {
  --background: var(--card);
}
