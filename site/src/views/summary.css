.stats {
  margin-bottom: 1.25rem;
}

/* A figure shrinks with its column, so that tens of millions fit on a phone. */
.stats > div {
  container-type: inline-size;
}

dd {
  font-size: min(1.9rem, 12.5cqi);
  overflow-wrap: anywhere;
}

@media (width < 64rem) {
  .stats { row-gap: 0.6rem }
  dt { font-size: 0.8rem }
}
