.result {
  display: grid;
  grid-template-columns: minmax(0, 1fr);
  gap: 1.25rem;
  outline: none;
}

h1 {
  margin-bottom: 0.4rem;
  font-size: clamp(1.7rem, 3.4vw, 2.5rem);
  line-height: 1.1;
}

/* This keeps the button away from the right, where "Hand in" just was. */
.result :global(.offer) {
  flex-direction: column;
  align-items: start;
}

.photos {
  display: grid;
  grid-template-columns: repeat(auto-fill, minmax(min(22rem, 100%), 1fr));
  gap: 1rem;
  margin: 0;
  padding: 0;
}

.again {
  display: grid;
  gap: 0.6rem;
  align-content: start;
  margin: 0;

  dl {
    display: flex;
    flex-wrap: wrap;
    gap: 0.5rem 1rem;
    margin: 0;
  }

  dl > div {
    display: block;
    flex: 1 1 auto;
  }

  dt {
    color: var(--muted-foreground);
    font-size: 0.8rem;
  }

  dd {
    margin: 0;
    font-size: 0.85rem;
    line-height: 1.6rem;
  }

  b {
    font: 700 1.1rem var(--font-digits);
  }

  :global(svg):not(:global(.photo)) {
    display: inline;
    vertical-align: -0.15em;
  }
}
