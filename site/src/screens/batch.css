/* Every photo of a batch is one size, so the keypad never moves under her thumb. In a low window
   it loses some sky and road, which leaves room for the entries and the keypad. */
.viewfinder.batch {
  --entries-height: clamp(3.25rem, 12dvh, 6rem);
  --room: calc(100dvh - 7rem - var(--entries-height) - var(--keypad-below, 0rem));
  --photo-height: clamp(24cqw, var(--room), 100cqw * 540 / 904);
  aspect-ratio: auto;

  :global(.photo) {
    height: var(--photo-height);
    aspect-ratio: auto;
  }

  :global(.message) {
    min-height: calc(var(--photo-height) + var(--entries-height));
  }

  :global(.slots) {
    flex-wrap: nowrap;
    gap: 1.6cqw;
    height: var(--entries-height);
    padding: 0.45rem 1.6cqw;
  }

  :global(.slot) {
    width: 23cqw;
    height: auto;
    padding: 0;
    border-top-width: 1.2cqw;
    --type-size: min(5cqw, 2rem, 0.45 * var(--entries-height));
  }
}
