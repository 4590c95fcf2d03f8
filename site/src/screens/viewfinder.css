.viewfinder {
  position: relative;
  display: grid;
  aspect-ratio: 960 / 540;

  /* Unlike `hidden`, this lets the frame grow taller than a photo, to hold what's in it. */
  overflow: clip;
  border-radius: 14px;
  background: radial-gradient(at 50% 40%, #343846, #1b1d25);
  color: #f4f2ee;
  box-shadow: 0 10px 30px #0002;
  container-type: inline-size;
}

.message {
  display: grid;
  gap: clamp(0.5rem, 3cqw, 1.75rem);
  place-content: center;
  justify-items: center;
  padding: 0.75rem min(0.75rem, 4cqw);
  text-align: center;

  :global(h2) {
    font-size: clamp(1rem, 3.4cqw, 1.7rem);
  }

  :global(p) {
    color: #c6c9d4;
    font-size: clamp(0.8rem, 2.1cqw, 1.05rem);
  }
}

.slots {
  display: flex;
  flex-wrap: wrap;
  gap: 2.4cqw;
  justify-content: center;
}

.slot {
  display: flex;
  gap: 0;
  align-items: center;
  justify-content: center;
  width: 21cqw;
  height: 13cqw;
  border-top: 2.2cqw solid #8a8f9f;
  border-radius: 8px;
  background: #dcdad4;
  color: #17181c;
  --type-size: 4.5cqw;

  /* Seven keys fit at the full size, and more are set smaller so that all stay in view. */
  font: 700 calc(var(--type-size) * 7 / max(7, var(--keys))) var(--font-digits);

  &[aria-current] {
    border-color: #d9432b;
    background: #fffdf6;
    box-shadow: 0 0 0 3px #ffd23f;

    &::after {
      content: "";
      width: 2px;
      height: 1.1em;
      margin-right: -2px;
      background: #d9432b;
    }
  }
}

@media (width < 44rem) and (orientation: portrait) {
  .slot {
    width: 42cqw;
    height: 16cqw;
    --type-size: 8cqw;
  }
}

/* With the keypad below it, a photo's frame mustn't grow as she starts to type. It's wide enough
   here to hold the entries. */
@media (width < 62rem) and (orientation: portrait) {
  .viewfinder:not(.copying) {
    min-height: 0;
  }
}
