.words {
  --lane-height: 1.6rem;
  --below: calc(var(--lanes) * var(--lane-height) + 0.3rem);
  position: relative;
  padding-top: 0.75rem;
  min-height: max(10.5rem, var(--held-height));
  font: clamp(1.35rem, 2.4vw, 1.9rem) / calc(1.35em + var(--below)) var(--font-text);
  overflow-wrap: anywhere;
  hyphens: none;
  user-select: none;
}

/* Text sits in the middle of its line, so it's raised to leave the spare height to the brackets. */
.lines { position: relative; top: calc(var(--below) / -2); pointer-events: none }
.word { padding-bottom: var(--below); pointer-events: auto; cursor: text }

.padded, .text, .space { padding-block: 0.1em }
.selected .text, .selected:not(.ends-selection) .space { background: var(--highlighter) }

@media (forced-colors: active) {
  .selected .text, .selected:not(.ends-selection) .space {
    forced-color-adjust: none;
    background: Highlight;
    color: HighlightText;
  }
}

.bracket { color: var(--ink); pointer-events: none }
.piece, .name { position: absolute; margin-top: calc(var(--lane) * var(--lane-height)) }

.piece {
  height: 7px;
  border: 0 solid var(--ink);
  border-bottom-width: 3px;
  background: color-mix(in srgb, var(--ink) 22%, transparent);
}

.proposed .piece { border-style: dashed; border-bottom-width: 2px; background: none }
.opens { border-inline-start-width: 2px; border-end-start-radius: 5px }
.closes { border-inline-end-width: 2px; border-end-end-radius: 5px }

.name {
  padding-top: 7px;
  padding-inline-end: 2px;
  white-space: nowrap;
  font: 650 0.75rem / 1.4 var(--font-sans);
}

.proposed .name { font-weight: 450; font-style: italic }
