.verdict :is(h2, p) {
  max-width: none;
  margin: 0;
}

.verdict h2 {
  margin-bottom: 0.25rem;
  font-size: 1.35rem;
}
