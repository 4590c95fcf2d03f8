.examples {
  display: grid;
  grid-template-columns: repeat(auto-fit, minmax(15rem, 1fr));
  gap: 1rem;
  margin: 0;
  padding: 0;
}

li {
  display: grid;
  gap: 0.7rem;
  align-content: start;
  margin: 0;
  padding: 1rem 1.2rem;
  border: 1px solid var(--border);
  border-top: 4px solid var(--cause);
  border-radius: var(--radius);
  background: var(--card);
}

h2 {
  display: flex;
  gap: 0.5rem;
  align-items: center;
  color: var(--cause);
  font-size: 1.05rem;
}

p {
  font-size: 0.92rem;
}
