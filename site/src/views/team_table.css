.person {
  display: inline-flex;
  align-items: center;
  gap: 0.25rem;
}

/* The button mustn't make a person's row taller than the team's. */
.person button {
  margin-block: -0.5rem;
  color: var(--muted-foreground);
}
