.pairs {
  display: grid;
  grid-template-columns: repeat(auto-fit, minmax(11rem, 1fr));
  gap: 1rem;
}

.effect {
  padding: 0.6rem 0.8rem;
  border-radius: var(--radius);
  background: var(--selected);
}

.delete {
  margin-inline-end: auto;
  color: var(--destructive);
}
