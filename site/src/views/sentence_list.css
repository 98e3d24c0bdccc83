aside { display: flex; flex-direction: column; gap: 0.6rem; min-height: 0; min-width: 0 }
h2 { font-size: 0.95rem }
progress { width: 100%; height: 5px; flex: none }
input { flex: none }
ol { list-style: none; margin: 0; padding: 0; overflow-y: auto }
li { margin: 0 }

li button {
  display: grid;
  grid-template-columns: minmax(1.3rem, auto) minmax(0, 1fr) 1.3rem;
  gap: 0.6rem;
  align-items: start;
  width: 100%;
  padding: 0.5rem;
  border: 1px solid transparent;
  border-radius: 10px;
  text-align: start;
}

li button[aria-current="true"] { background: var(--paper); border-color: var(--muted-foreground) }

.sentence { font: 0.95rem / 1.4 var(--font-text); overflow-wrap: anywhere }

.place, .waiting {
  font-size: 0.72rem;
  line-height: 1.3rem;
  color: var(--muted-foreground);
  text-align: center;
}

.waiting { border: 1px dashed; border-radius: 1rem; line-height: 1.2rem }
.tick { color: var(--muted-foreground) }

/* This has to agree with two_columns_from_rem in sentence_list.stet. */
@media (width < 52rem) {
  ol { max-height: 60dvh }
}
