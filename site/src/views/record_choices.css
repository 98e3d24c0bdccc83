fieldset { display: grid; gap: 0.35rem; margin: 0; min-width: 0 }
fieldset .row { gap: 0.35rem 1.25rem }
