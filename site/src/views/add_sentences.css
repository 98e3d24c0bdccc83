textarea { height: 14rem; field-sizing: fixed; font: 1rem / 1.5 var(--font-text) }
.tally { font-size: 0.85rem }

.has-report { gap: 0.75rem; background: inherit }
.has-report textarea { height: 6rem }

/* However much there is to say about a paste, its buttons stay in view, and hide nothing that has
   the focus. */
.has-report footer {
  --edge: calc(var(--spacing) * 6);
  position: sticky;
  bottom: calc(-1 * var(--edge));
  z-index: 5;
  margin: 0 calc(-1 * var(--edge)) calc(-1 * var(--edge));
  padding: 1rem var(--edge);
  background: inherit;
}

:global(dialog):has(.has-report) { scroll-padding-bottom: 8rem }
