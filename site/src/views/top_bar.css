header {
  display: flex;
  flex-wrap: wrap;
  align-items: center;
  gap: 0 2.5rem;
  padding-inline: var(--margin);
  background: var(--paper);
  border-bottom: 1px solid var(--border);
}

h1 {
  display: flex;
  align-items: center;
  gap: 0.6rem;
  min-height: 3.25rem;
  font: 700 1.1rem / 1.1 var(--font-text);
}

.tools { display: flex; margin-inline-start: auto }

header :global([role="tablist"]) { align-self: stretch; margin: 0; border: none; box-shadow: none }
header :global([role="tab"]) { height: auto; min-height: 2.5rem }

@media (width < 52rem) {
  header { column-gap: 0 }
  h1 { font-size: 1rem }
  header :global([role="tablist"]) { order: 1; width: 100% }
}
