input { width: 100%; min-width: 0; font: 1.15rem / 1.5 var(--font-text) }
.problem { overflow-wrap: anywhere }
