.deal {
  flex: 1;
  min-width: 0;
  padding: 0.6rem 0.7rem;
}

.deal-name {
  display: block;
  margin-inline-end: 1.1rem;
  font-weight: 600;
  overflow-wrap: anywhere;
}

.amount {
  margin: 0.1rem 0 0.4rem;
  font-variant-numeric: tabular-nums;
  overflow-wrap: anywhere;
}

.details {
  display: flex;
  align-items: center;
  gap: 0.4rem;
  color: var(--muted-foreground);
  font-size: 0.8rem;
}

.flags :global(.badge) {
  margin: 0.5rem 0.25rem 0 0;
}
