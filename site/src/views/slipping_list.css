.slipping {
  display: block;
  padding: 0.9rem 1rem;
  border: 1px solid var(--border);
  border-radius: var(--radius);
}

.row {
  justify-content: space-between;
}

h3,
p {
  margin: 0;
  overflow-wrap: anywhere;
}

ol {
  margin: 0.75rem 0 0 0.25rem;
  padding: 0;
  list-style: none;
}

/* The dates hang on a line, and those that were given up are struck out. */
li {
  position: relative;
  display: flex;
  justify-content: space-between;
  margin: 0;
  padding: 0.2rem 0 0.2rem 1rem;
  border-left: 2px solid var(--border);
  color: var(--muted-foreground);
}

li::before {
  content: "";
  position: absolute;
  inset: calc(50% - 5px) auto auto -6px;
  box-sizing: border-box;
  width: 10px;
  height: 10px;
  border: 2px solid var(--warning-mark);
  border-radius: 50%;
  background: var(--background);
}

li:not(:last-child) .date { text-decoration: line-through }
li:last-child .date { color: var(--foreground); font-weight: 600 }
li:last-child::before { background: var(--warning-mark) }
