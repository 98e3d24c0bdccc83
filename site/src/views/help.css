.lists {
  display: grid;
  grid-template-columns: repeat(auto-fit, minmax(16rem, 1fr));
  align-items: start;
  column-gap: 2.5rem;
  margin-top: 0.75rem;
}
