/* A phrase can break anywhere, so a long list of labels would squeeze it to one letter. */
.row-link { min-width: 4rem }

@media (width >= 68rem) {
  main.column { grid-template-columns: 32rem minmax(0, 1fr); max-width: 86rem; align-items: start }
  article { position: sticky; top: 1.5rem; max-height: calc(100dvh - 6.5rem); overflow-y: auto }
}
