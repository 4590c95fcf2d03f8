.round {
  display: grid;
  grid-template-columns: minmax(0, 1fr) 22rem;
  gap: 1rem 1.5rem;
  align-items: start;
}

@media (width < 62rem) {
  .round {
    grid-template-columns: minmax(0, 1fr);
    gap: 0.75rem;
  }
}
