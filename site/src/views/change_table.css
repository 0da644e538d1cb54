small {
  display: block;
  color: var(--muted-foreground);
  font-weight: 400;
}

/* The double rule is an accountant's mark for a total. */
.sum {
  display: flex;
  justify-content: space-between;
  max-width: none;
  margin: -1px 0 0;
  padding-top: 0.7rem;
  border-top: 3px double var(--input);
  font-weight: 600;
}
