.keypad {
  display: grid;
  grid-template-columns: repeat(4, 1fr);
  grid-auto-rows: clamp(2.75rem, 7.5vh, 4.4rem);
  gap: 0.45rem;
  margin: 0;
  padding: 0;
  border: 0;
}

button {
  height: 100%;
  padding: 0;
  font: 700 1.5rem var(--font-digits);
  touch-action: manipulation;
}

button:not(.primary) {
  border: 1px solid var(--border);
  border-bottom-width: 3px;
  background: var(--card);

  &:active {
    background: var(--accent);
  }
}

.zero {
  grid-column: span 2;
}

.erase {
  grid-area: 1 / 4;
}

.enter {
  grid-area: 2 / 4 / span 3;
  font: 700 0.95rem var(--font-sans);
  white-space: normal;
}

.hints {
  display: grid;
  gap: 0.4rem;
  margin: 1rem 0 0;
  padding: 0;
  font-size: 0.9rem;
  list-style: none;
}

@media (hover: none) {
  .hints li:has(kbd) {
    display: none;
  }
}
