ul { list-style: none; margin: 0.75rem 0; padding: 0 }
li { --gap: 0.5rem; margin: 0; padding-block: 0.35rem; border-bottom: 1px solid var(--border) }
strong { color: var(--ink) }

.fields { display: grid; grid-template-columns: minmax(0, 1fr) 4rem; gap: 0.75rem }
.fields input { width: 100%; min-width: 0 }

.swatch {
  appearance: none;
  forced-color-adjust: none;
  width: 1.5rem;
  height: 1.5rem;
  border: none;
  background: var(--ink);
}

.swatch:checked { box-shadow: 0 0 0 2px var(--paper), 0 0 0 4px var(--ink) }
