main.column { max-width: 78rem; align-items: start }
.options, .result { display: grid; grid-template-columns: minmax(0, 1fr); gap: 1rem }
.options { gap: 1.5rem }
.whole-row { grid-column: 1 / -1 }
header { --gap: 0.5rem }

fieldset { display: grid; gap: 0.5rem; margin: 0 }
legend { font-size: 1rem; font-weight: 650 }
fieldset p { font-size: 0.82rem }
small { display: block }

.caveats { margin: 0; padding-inline-start: 1.1rem; color: var(--muted-foreground) }
.preview { max-height: 25rem; overflow: auto; border: 1px solid var(--border); border-radius: 8px }
.preview :global(*) { tab-size: 16 }

@media (width >= 52rem) {
  main.column { grid-template-columns: 20rem minmax(0, 1fr) }
}

@media (width < 36rem) {
  h2 { width: 100% }
}
