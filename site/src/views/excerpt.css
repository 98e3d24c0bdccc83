.tinted { color: var(--ink); background: color-mix(in srgb, var(--ink) 11%, transparent) }
