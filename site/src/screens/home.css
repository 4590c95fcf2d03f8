.hero {
  display: grid;
  grid-template-columns: 5fr 7fr;
  gap: 3rem;
  align-items: center;
  padding-block: 1.5rem 2.5rem;
}

.pitch {
  display: grid;
  gap: 1.1rem;
  justify-items: start;
}

h1 {
  font-size: clamp(2rem, 3.6vw, 2.9rem);
  line-height: 1.05;
}

.pitch > p {
  font-size: 1.1rem;
}

.print {
  padding: 0.7rem;
  border-radius: 4px;
  background: #fff;
  box-shadow: 0 14px 36px #0003, 0 1px 3px #0003;
  rotate: 1.5deg;
}

.more {
  margin-bottom: 1.5rem;
}

@media (width < 56rem) {
  .hero {
    grid-template-columns: 1fr;
    gap: 1.75rem;
    padding-top: 0.5rem;
  }
}
