.side {
  display: flex;
  justify-content: space-between;
  max-width: none;
  font-variant-numeric: tabular-nums;
  font-weight: 600;
}

/* This is ruled off as the sum of the deals' changes is. */
.later {
  margin: -1px 0 0;
  padding-top: 0.7rem;
  border-top: 3px double var(--input);
}

.muted {
  margin-bottom: 0.7rem;
}
