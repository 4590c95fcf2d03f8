.settings {
  display: grid;
  gap: 0.5rem;
}

dl {
  display: flex;
  flex-wrap: wrap;
  gap: 0.5rem clamp(1rem, 4vw, 3rem);
  margin: 0;
}

dt {
  color: var(--muted-foreground);
  font-size: 0.8rem;
}

dd {
  margin: 0;
  font-size: clamp(1rem, 2.5vw, 1.3rem);
  font-weight: 800;
}

.was {
  color: var(--muted-foreground);
  font-weight: 400;
}

.changed {
  color: var(--primary-text);
}
