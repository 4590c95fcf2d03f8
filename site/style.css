@import "stet/look";

@palette { color: #d9432b; gray: warm }

:root {
  --font-size: 16px;
  --font-heading: "Avenir Next", "Segoe UI", "Helvetica Neue", Helvetica, Arial, sans-serif;
  --font-digits: ui-monospace, "SF Mono", Menlo, Consolas, "Liberation Mono", monospace;
  --radius: 10px;
}

html,
body {
  background: light-dark(#f7f3ec, #0f0e0c);
}

h1,
h2,
h3 {
  margin: 0;
  font-weight: 800;
  letter-spacing: -0.02em;
}

p {
  margin: 0;
}

.page {
  max-width: 76rem;
  margin-inline: auto;
  padding: 0 clamp(0.75rem, 3vw, 2rem) 2rem;
  outline: none;
}

.masthead {
  display: flex;
  gap: 0.5rem;
  align-items: center;
  justify-content: space-between;
  min-height: 4rem;
}

.masthead button {
  white-space: nowrap;

  &.wordmark {
    flex-shrink: 1;
    text-align: start;
    white-space: normal;
  }
}

.panel {
  padding: 1rem clamp(0.8rem, 2vw, 1.2rem);
  border: 1px solid var(--border);
  border-radius: var(--radius);
  background: var(--card);

  &[class*="cause-"] {
    border-top: 4px solid var(--cause);
  }
}

.wordmark {
  display: flex;
  gap: 0.6rem;
  align-items: center;
  font: 800 clamp(0.9rem, 3.8vw, 1.1rem) var(--font-heading);

  img {
    width: 2rem;
  }
}

/* Each cause has one color wherever it's shown. */
.cause-eyes {
  --cause: light-dark(#1f5fd0, #86b4ff);
}

.cause-memory {
  --cause: light-dark(#9a5800, #f5b950);
}

.cause-fingers {
  --cause: light-dark(#a8299b, #f091e3);
}

.cause-cover {
  --cause: light-dark(#595d68, #b4b8c4);
}

[class*="cause-"] {
  --cause-soft: color-mix(in oklab, var(--cause) 13%, transparent);
}
