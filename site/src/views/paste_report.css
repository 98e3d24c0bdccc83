.counts {
  display: flex;
  flex-wrap: wrap;
  gap: 0.2rem 1.25rem;
  margin: 0;
  padding: 0.6rem 0.8rem;
  border-radius: 8px;
  background: var(--desk);
  list-style: none;
}

.counts li { margin: 0 }
