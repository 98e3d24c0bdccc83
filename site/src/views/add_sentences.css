textarea { height: 14rem; field-sizing: fixed; font: 1rem / 1.5 var(--font-text) }
.tally { font-size: 0.85rem }
.has-records textarea { height: 6rem }
