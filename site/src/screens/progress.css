.progress {
  display: flex;
  gap: 1rem;
  align-items: center;
}

h1 {
  min-width: 7.2rem;
  font-size: 0.95rem;
  white-space: nowrap;
}

.pips {
  display: flex;
  flex: 1;
  gap: clamp(3px, 0.6vw, 6px);
}

.pip {
  flex: 1;
  height: 10px;
  border-radius: 5px;
  background: light-dark(#ddd6ca, #38363d);

  &.copying {
    flex: 0 0 10px;
  }

  &.all {
    background: var(--success-mark);
  }

  &.some {
    background: var(--warning-mark);
  }

  &.none {
    background: var(--destructive);
  }

  &.done {
    background: var(--muted-foreground);
  }

  &.current {
    outline: 2px solid var(--foreground);
    outline-offset: 1px;
  }
}
