.key-map {
  width: 100%;
  max-width: 26rem;

  &.pad {
    max-width: 8rem;
  }
}

rect {
  fill: var(--secondary);
}

text {
  fill: var(--foreground);
  font: 700 18px var(--font-digits);
  text-anchor: middle;
}

.missed rect {
  fill: var(--cause-soft);
  stroke: var(--cause);
}

.arrow {
  fill: var(--cause);
}
