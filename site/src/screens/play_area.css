.round {
  display: grid;
  grid-template-columns: minmax(0, 1fr) min(22rem, 38%);
  grid-template-rows: auto auto 1fr;
  gap: 1rem 1.5rem;
  align-items: start;
}

aside {
  grid-area: 1 / 2 / span 3;
}

@media (width < 62rem) and (orientation: portrait) {
  .round {
    grid-template-columns: minmax(0, 1fr);
    gap: 0.75rem;
    max-width: 44rem;
    margin-inline: auto;
    --keypad-below: calc(max(11rem, 30vh) + 1.75rem);
  }

  aside {
    grid-area: auto;
  }
}
