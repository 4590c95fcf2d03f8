.verdict {
  display: grid;
  gap: 0.4rem;
  padding: 0.65rem 0.8rem;
  border: 1px solid var(--border);
  border-radius: var(--radius);
  background: var(--card);
}

.lineup {
  display: flex;
  flex-wrap: wrap;
  gap: 3px;
  line-height: 1.75rem;
}

.legend,
.step {
  display: grid;
}

.legend {
  margin-right: 0.4rem;
  color: var(--muted-foreground);
  font-size: 0.75rem;
}

.step {
  padding-inline: 0.4rem;
  border-radius: 6px;
  background: var(--cause-soft);
  font: 700 1.4rem / 1.75rem var(--font-digits);
  text-align: center;

  .typed {
    color: var(--cause);
  }

  &.right {
    --cause: var(--success);
    background: none;
  }
}

.tagged {
  display: flex;
  gap: 0.25rem;
  align-items: center;
  margin-left: auto;
  color: var(--success);
  font-weight: 700;
}

.remark {
  font-size: 0.875rem;
  line-height: 1.35;

  strong {
    color: var(--cause);
  }

  :global(svg) {
    display: inline;
    margin-right: 0.3em;
    vertical-align: -0.15em;
  }
}
