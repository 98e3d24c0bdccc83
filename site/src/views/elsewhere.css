.warnings { display: grid; gap: 0.4rem }

/* It stays in the page while it's empty, so that a screen reader hears what's added to it. */
.warnings:not(:has(button)) { position: absolute }

.disagreement {
  display: flex;
  align-items: center;
  justify-content: start;
  gap: 0.6rem;
  padding: 0.55rem 1rem;
  border-radius: 10px;
  background: light-dark(#fdeec2, #3d3112);
  color: light-dark(#634200, #f5d98b);
  text-align: start;
}

article { padding-block: 1rem }
small { margin-inline-start: 0.3rem; font: 400 0.85rem var(--font-sans) }
.nothing { padding: 2rem 1rem; text-align: center }
