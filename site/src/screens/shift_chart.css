.shift-chart {
  display: grid;
  gap: 1rem;
}

header,
.key {
  display: flex;
  flex-wrap: wrap;
  gap: 0.3rem 1rem;
  align-items: center;
}

h2 {
  margin-right: auto;
  font-size: 1.15rem;
}

ol,
ul,
li {
  margin: 0;
  padding: 0;
  list-style: none;
}

.key li {
  display: flex;
  gap: 0.35rem;
  align-items: center;
  font-size: 0.85rem;

  .block {
    width: 1rem;
  }
}

ol {
  display: grid;
  grid-template-columns: repeat(10, minmax(0, 1fr));
  gap: clamp(3px, 1.5vw, 1.5rem);
  align-items: end;
}

.photo-stack {
  display: grid;
  font-size: clamp(0.65rem, 2.4vw, 0.95rem);
  text-align: center;
  white-space: nowrap;
}

.photo-stack small {
  font-size: inherit;
}

.blocks {
  display: flex;
  flex-direction: column-reverse;
  gap: 2px;
  margin-bottom: 0.4rem;
}

.block {
  height: 10px;
  border-radius: 3px;
  background: var(--cause);

  &.right {
    background: light-dark(#b5dfc0, #2f5c3e);
  }
}

p {
  font-size: 0.85rem;
}
