.stage {
  display: grid;
  grid-template-columns: minmax(0, 1fr);
  gap: 0.6rem;
  padding-block: 0.9rem;
  box-shadow: 0 8px 24px -16px #0005;
}

h2 { font-size: 0.85rem; font-weight: 600; color: var(--muted-foreground) }

/* The sentence nearly always has the focus, so the card's edge shows that in place of a ring. */
#sentence { outline: none }
.stage:has(#sentence:focus-visible) { border-color: var(--muted-foreground) }

.guidance { min-height: 1.6rem; font-size: 0.85rem; color: var(--muted-foreground) }
.guidance.danger { color: light-dark(#b82424, #ff9790); font-weight: 550 }

.label-keys, footer { --gap: 0.5rem }
footer { border-top: 1px solid var(--border); padding-top: 0.75rem; margin-top: 0.3rem }

.label-key {
  color: var(--ink);
  background: color-mix(in srgb, var(--ink) 8%, var(--paper));
  border-color: color-mix(in srgb, var(--ink) 35%, transparent);
  padding-inline-start: 0.4rem;
  font-weight: 600;
}

.label-key:hover, .label-key[aria-pressed="true"] {
  border-color: var(--ink);
  box-shadow: 0 0 0 1px var(--ink);
}

@media (width < 36rem) {
  footer { --gap: 0 }
  footer .ghost { padding-inline: 0.5rem }
}
