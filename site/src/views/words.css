.words {
  display: flex;
  flex-wrap: wrap;
  align-content: start;
  padding-top: 0.75rem;
  row-gap: 0.3rem;
  min-height: 10.5rem;
  font: clamp(1.35rem, 2.4vw, 1.9rem) / 1.35 var(--font-text);
  user-select: none;
}

.run { display: flex; flex-wrap: wrap; max-width: 100% }
.word { --space: 0rem; display: flex; flex-direction: column; max-width: 100%; cursor: text }
.word.spaced { --space: 0.5rem }

.text { padding-inline-end: var(--space); overflow-wrap: anywhere }
.selected .text { background: var(--highlighter) }
.ends-selection .text { background-clip: content-box }

.lane { height: 1.6rem }
.bracket { color: var(--ink) }
.bracket.closes { margin-inline-end: max(var(--space), 2px) }

.bracket::before {
  content: "";
  display: block;
  height: 7px;
  border: 0 solid var(--ink);
  border-bottom-width: 3px;
  background: color-mix(in srgb, var(--ink) 22%, transparent);
}

.proposed::before { border-style: dashed; border-bottom-width: 2px; background: none }
.opens::before { border-inline-start-width: 2px; border-end-start-radius: 5px }
.closes::before { border-inline-end-width: 2px; border-end-end-radius: 5px }

/* A name runs on under the rest of its phrase, and only widens a phrase of one word. */
.name { display: block; width: 0; white-space: nowrap; font: 650 0.75rem / 1.4 var(--font-sans) }
.closes .name { width: auto }
.proposed .name { font-weight: 450; font-style: italic }
