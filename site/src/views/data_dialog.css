.choice {
  display: grid;
  gap: 0.5rem;
  padding-top: 1rem;
  border-top: 1px solid var(--border);
}

.choice > * {
  margin: 0;
}

p:not(.alert) {
  color: var(--muted-foreground);
}
