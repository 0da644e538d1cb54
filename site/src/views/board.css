.board {
  position: relative;
  display: grid;
  grid-template-columns: repeat(6, minmax(13.25em, 1fr));
  gap: 0.6rem;
  overflow-x: auto;
}

.lane {
  display: flex;
  flex-direction: column;
  min-height: 26rem;
  border-top: 4px solid var(--tone);
  border-radius: 4px 4px var(--radius) var(--radius);
  background: var(--secondary);
}

.lane-heading {
  display: grid;
  grid-template: 1.75rem auto / 1fr auto;
  align-items: center;
  padding: 0.5rem 0.6rem 0.1rem;
}

h2 {
  margin: 0;
  font-size: 0.875rem;
  white-space: nowrap;
}

.count,
.odds,
.worth {
  margin: 0;
  color: var(--muted-foreground);
  font-size: 0.8rem;
  font-weight: 400;
  font-variant-numeric: tabular-nums;
}

.worth {
  grid-column: 1 / -1;
}

.odds {
  display: flex;
  align-items: center;
  gap: 0.15rem;
}

.cards {
  flex: 1;
  padding: 0.4rem;
}

/* The handle goes in a card's corner, which leaves the whole width for the deal. */
.cards :global(.sortable-row) {
  position: relative;
  padding: 0;
  box-shadow: 0 1px 2px rgb(0 0 0 / 6%);
}

.cards :global(.sortable-handle) {
  position: absolute;
  inset: 0.35rem 0.1rem auto auto;
  z-index: 1;
}
