@import "stet/look";

@palette { color: #3d55b8; gray: warm; buttons: ink }

:root {
  --font-text: "Iowan Old Style", Charter, "Bitstream Charter", Georgia, serif;
  --desk: light-dark(#f6f3ec, #171513);
  --paper: light-dark(#fffefb, #211f1c);
  --highlighter: light-dark(#ffe999, #5d4d16);
}

body { background: var(--desk) }
h1, h2, h3, p { margin: 0 }

/* A label's color is dark enough for text on paper, and is thinned to tint a background. */
.ink-1 { --ink: light-dark(#6a3fc8, #bda4ff) }
.ink-2 { --ink: light-dark(#08735a, #5bd6b0) }
.ink-3 { --ink: light-dark(#ad4a00, #ffab5e) }
.ink-4 { --ink: light-dark(#1460b8, #82b9ff) }
.ink-5 { --ink: light-dark(#b3226d, #ff93c7) }
.ink-6 { --ink: light-dark(#586b00, #bdd45a) }
.ink-7 { --ink: light-dark(#b82424, #ff9790) }
.ink-8 { --ink: light-dark(#44606b, #a5c4d1) }

.sheet {
  background: var(--paper);
  border: 1px solid var(--border);
  border-radius: 14px;
  padding: clamp(1rem, 2.5vw, 1.5rem);
  min-width: 0;
}

/* A screen that's read from top to bottom. */
.column {
  display: grid;
  grid-template-columns: minmax(0, 1fr);
  gap: 1rem;
  max-width: 66rem;
  margin: auto;
  padding: 1.5rem var(--margin) 4rem;
  outline: none;
}

.column h2 { font-size: 1.25rem }
.phrase { font: 700 1.3rem / 1.2 var(--font-text) }

/* A phrase may be far longer than a line, with nowhere to break. */
.phrase, .guidance, .disagreement, .context .line, .row-link, .toast > span {
  overflow-wrap: anywhere;
}

dialog.roomy { width: min(42rem, 100vw - 1.5rem); max-width: none }

/* A label's key. */
kbd.inked {
  min-width: 1.4rem;
  border: none;
  color: var(--paper);
  background: var(--ink);
  font-weight: 700;
  text-transform: uppercase;
}

/* The look takes whatever is current, pressed or selected out of a contrast theme's colors, to
   highlight it. So there, no color of ours may show on it or inside it. */
@media (forced-colors: active) {
  [aria-current="true"], [aria-pressed="true"], [role="option"][aria-selected="true"] {
    background: Highlight !important;
    color: HighlightText !important;

    * { background: none !important; color: inherit !important }
  }
}
