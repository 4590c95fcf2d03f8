.report {
  display: grid;
  grid-template-columns: minmax(0, 1fr);
  gap: 1.25rem;
  outline: none;
}

header,
footer {
  display: flex;
  flex-wrap: wrap;
  gap: 1rem 2rem;
  align-items: center;
  justify-content: space-between;
}

h1 {
  margin-bottom: 0.4rem;
  font-size: clamp(1.7rem, 3.4vw, 2.5rem);
  line-height: 1.1;
}

.causes {
  display: grid;
  grid-template-columns: repeat(auto-fit, minmax(min(17rem, 100%), 1fr));
  gap: 1rem;
}
