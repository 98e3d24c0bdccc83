section { --gap: 0.5rem; min-width: 0 }
section :global(.left-out) { max-height: 14rem }
.what, .reason { white-space: normal; overflow-wrap: anywhere }
.what { font-weight: 600 }
