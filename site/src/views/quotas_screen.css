.verdict :is(h2, p) {
  max-width: none;
  margin: 0;
}

.verdict h2 {
  margin-bottom: 0.25rem;
  font-size: 1.35rem;
}

/* On a phone the tools are in two columns, and this one needs both. */
.copy {
  grid-column: 1 / -1;
}
