.desk {
  display: grid;
  grid-template-columns: minmax(0, 1fr);
  gap: 1.25rem;
  max-width: 92rem;
  margin: auto;
  padding: var(--margin);
}

.bench { display: grid; grid-template-columns: minmax(0, 1fr); gap: 1rem; align-content: start }

/* This has to agree with two_columns_from_rem in sentence_list.stet. */
@media (width >= 52rem) {
  .desk {
    grid-template: "list bench" minmax(0, 1fr) / minmax(16rem, 27%) minmax(0, 1fr);
    height: 100%;
    padding-bottom: 0;
  }

  .bench { grid-area: bench; overflow-y: auto; padding-bottom: var(--margin) }
}
