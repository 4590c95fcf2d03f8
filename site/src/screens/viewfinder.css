.viewfinder {
  position: relative;
  display: grid;
  aspect-ratio: 960 / 540;

  /* Unlike `hidden`, this lets the frame grow taller than a photo, to hold what's in it. */
  overflow: clip;
  border-radius: 14px;
  background: radial-gradient(at 50% 40%, #343846, #1b1d25);
  color: #f4f2ee;
  box-shadow: 0 10px 30px #0002;
  container-type: inline-size;
}

.message {
  display: grid;
  gap: clamp(0.5rem, 3cqw, 1.75rem);
  place-content: center;
  justify-items: center;
  padding: 0.75rem min(0.75rem, 4cqw);
  text-align: center;

  h2 {
    font-size: clamp(1rem, 3.4cqw, 1.7rem);
  }

  p {
    color: #c6c9d4;
    font-size: clamp(0.8rem, 2.1cqw, 1.05rem);
  }
}

.brackets {
  width: 18cqw;
  height: 12cqw;
  border: 3px solid #ffd23f;
  mask: conic-gradient(at 20px 20px, #0000 75%, #000 0) 0 0 / calc(100% - 20px) calc(100% - 20px);
  animation: focus 0.9s ease-out;
}

@keyframes focus {
  from {
    scale: 1.7;
    opacity: 0.2;
  }
}

.time-left {
  position: absolute;
  inset: auto 0 0;
  height: 7px;
  background: #ffd23f;
  animation: run-out linear forwards;
}

@keyframes run-out {
  to {
    scale: 0 1;
  }
}

.slots {
  display: flex;
  flex-wrap: wrap;
  gap: 2.4cqw;
  justify-content: center;
}

.slot {
  display: flex;
  gap: 0;
  align-items: center;
  justify-content: center;
  width: 21cqw;
  height: 13cqw;
  border-top: 2.2cqw solid #8a8f9f;
  border-radius: 8px;
  background: #dcdad4;
  color: #17181c;
  --type-size: 4.5cqw;

  /* Seven keys fit at the full size, and more are set smaller so that all stay in view. */
  font: 700 calc(var(--type-size) * 7 / max(7, var(--keys))) var(--font-digits);

  &[aria-current] {
    border-color: #d9432b;
    background: #fffdf6;
    box-shadow: 0 0 0 3px #ffd23f;

    &::after {
      content: "";
      width: 2px;
      height: 1.1em;
      margin-right: -2px;
      background: #d9432b;
    }
  }
}

.to-copy {
  font: 700 5.4cqw / 1.5 var(--font-digits);
}

@media (width < 44rem) and (orientation: portrait) {
  .viewfinder.copying {
    aspect-ratio: auto;
  }

  .to-copy {
    font-size: 8cqw;
  }

  .viewfinder {
    aspect-ratio: var(--crowd-width) / 540;
  }

  .slot {
    width: 42cqw;
    height: 16cqw;
    --type-size: 8cqw;
  }
}

/* With the keypad below it, a photo's frame mustn't grow as she starts to type. It's wide enough
   here to hold the entries. */
@media (width < 62rem) and (orientation: portrait) {
  .viewfinder:not(.copying) {
    min-height: 0;
  }
}

/* Every photo of a batch is one size, so the keypad never moves under her thumb. In a low window
   it loses some sky and road, which leaves room for the entries and the keypad. */
.viewfinder.batch {
  --entries-height: clamp(3.25rem, 12dvh, 6rem);
  --room: calc(100dvh - 7rem - var(--entries-height) - var(--keypad-below, 0rem));
  --photo-height: clamp(24cqw, var(--room), 100cqw * 540 / 904);
  aspect-ratio: auto;

  :global(.photo) {
    height: var(--photo-height);
    aspect-ratio: auto;
  }

  .message {
    min-height: calc(var(--photo-height) + var(--entries-height));
  }

  .slots {
    flex-wrap: nowrap;
    gap: 1.6cqw;
    height: var(--entries-height);
    padding: 0.45rem 1.6cqw;
  }

  .slot {
    width: 23cqw;
    height: auto;
    padding: 0;
    border-top-width: 1.2cqw;
    --type-size: min(5cqw, 2rem, 0.45 * var(--entries-height));
  }
}
