header {
  display: flex;
  flex-wrap: wrap;
  align-items: center;
  gap: 0 2.5rem;
  padding-inline: var(--margin);
  background: var(--paper);
  border-bottom: 1px solid var(--border);
}

h1 { display: flex; align-items: center; gap: 0.6rem; min-height: 3.25rem; font: 700 1.1rem / 1.1 var(--font-text) }
.tools { display: flex; margin-inline-start: auto }
