.group { margin-top: 0.7rem; padding-top: 0.6rem; border-top: 1px solid var(--border) }
header, .choices { --gap: 0.5rem }
.count, .more { font-size: 0.82rem }

.ink-0 { --ink: var(--muted-foreground) }

.treatment {
  padding: 0.05rem 0.55rem;
  border: 1px solid var(--ink);
  border-radius: 1rem;
  background: var(--ink);
  color: var(--paper);
  font-size: 0.78rem;
  font-weight: 650;
}

.treatment.proposed, .treatment.ink-0 { background: none; color: var(--ink) }
.treatment.proposed { border-style: dashed }

ul { list-style: none; margin: 0.25rem 0 0; padding: 0 }
li { margin: 0 }

.context {
  display: flex;
  align-items: center;
  gap: 0.5rem;
  width: 100%;
  padding: 0.2rem 0.4rem;
  border-radius: 6px;
}

.context[aria-current="true"] {
  background: color-mix(in srgb, var(--highlighter) 35%, transparent);
}

.place { width: 1.8rem; font-size: 0.72rem; color: var(--muted-foreground); text-align: start }

.line {
  flex: 1;
  min-width: 0;
  display: grid;
  grid-template-columns: minmax(0, 1fr) auto minmax(0, 1fr);
  gap: 0.5rem;
  font: 1rem / 1.5 var(--font-text);
}

/* A context that doesn't fit fades out at the end that's further from the phrase. */
.before, .after {
  overflow: hidden;
  white-space: nowrap;
  mask-image: linear-gradient(to var(--outer), #000 calc(100% - 1.5rem), #0000);
}

.before { display: flex; justify-content: flex-end }
.after { text-align: start }
.before, .after:dir(rtl) { --outer: left }
.after, .before:dir(rtl) { --outer: right }

@media (width < 36rem) {
  .line { display: block; text-align: start }
  .before, .after { display: inline; white-space: normal; mask-image: none }
  strong { margin-inline: 0.25rem }
}
