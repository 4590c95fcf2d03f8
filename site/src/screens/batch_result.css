.result {
  display: grid;
  grid-template-columns: minmax(0, 1fr);
  gap: 1.25rem;
  outline: none;
}

h1 {
  margin-bottom: 0.4rem;
  font-size: clamp(1.7rem, 3.4vw, 2.5rem);
  line-height: 1.1;
}
