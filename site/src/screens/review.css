.review,
ul {
  display: grid;
  gap: 0.6rem;
  margin: 0;
  padding: 0;
}

header {
  display: flex;
  gap: 1rem;
  align-items: center;
  justify-content: space-between;
}

h2 {
  font-size: 1.6rem;
}

button {
  min-height: 2.9rem;
  padding-inline: 1.2rem;
  font-weight: 700;
}

kbd {
  border-color: #fff8;
  background: none;
  color: inherit;
}
