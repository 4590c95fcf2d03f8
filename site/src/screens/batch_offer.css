.offer {
  display: flex;
  flex-wrap: wrap;
  gap: 0.75rem 2rem;
  align-items: center;
  justify-content: space-between;
}

button {
  min-height: 2.9rem;
  padding-inline: 1.2rem;
  font-weight: 700;
}
