button {
  min-height: 3.2rem;
  padding-inline: 1.75rem;
  font-size: 1.15rem;
  font-weight: 700;
}
