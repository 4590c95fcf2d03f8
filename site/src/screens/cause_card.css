.cause-card {
  display: grid;
  gap: 0.8rem;
  align-content: start;
}

h2 {
  display: flex;
  gap: 0.5rem;
  align-items: center;
  color: var(--cause);
  font-size: 1.15rem;
}

.lost strong {
  font-size: 2.4rem;
  font-weight: 800;
  line-height: 1;
}

ul {
  margin: 0;
  padding: 0;
  list-style: none;

  &:empty {
    display: none;
  }
}

li {
  margin: 0;
}

.findings {
  display: grid;
  gap: 0.5rem;

  li {
    display: grid;
    grid-template-columns: 1fr auto;
  }
}

.share {
  grid-column: 1 / -1;
  height: 6px;
  border-radius: 3px;
  background: var(--cause);
}

.mix-ups {
  display: flex;
  flex-wrap: wrap;
  gap: 0.4rem;

  li {
    padding: 0.2rem 0.6rem;
    border-radius: 6px;
    background: var(--cause-soft);
    font-size: 0.85rem;
  }

  b {
    font: 700 1.25rem var(--font-digits);
  }
}

.fingerwork {
  display: flex;
  flex-wrap: wrap;
  gap: 0.8rem 1rem;
  align-items: center;
}

.notes {
  display: grid;
  flex: 1 8rem;
  gap: 0.4rem;
  font-size: 0.9rem;
}
