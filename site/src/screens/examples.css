.examples {
  display: grid;
  grid-template-columns: repeat(auto-fit, minmax(15rem, 1fr));
  gap: 1rem;
  margin: 0;
  padding: 0;
}

li {
  display: grid;
  gap: 0.7rem;
  align-content: start;
  margin: 0;
}

h2 {
  display: flex;
  gap: 0.5rem;
  align-items: center;
  color: var(--cause);
  font-size: 1.05rem;
}

p {
  font-size: 0.92rem;
}
