fieldset { margin: 0; min-width: 0 }
ul { max-height: 15.5rem; overflow-y: auto; margin: 0; padding: 0; list-style: none }

li {
  display: grid;
  grid-template-columns: minmax(0, 1fr) minmax(0, min(12rem, 45%));
  gap: 0.75rem;
  align-items: center;
  margin: 0;
  padding: 0.25rem 0.25rem 0.25rem 0;
  overflow-wrap: anywhere;
}

bdi { font-weight: 600 }
small { display: block }
select { width: 100%; min-width: 0 }
