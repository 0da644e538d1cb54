/* A chart that's too wide starts out scrolled to its latest columns. */
.scroller {
  display: flex;
  flex-direction: row-reverse;
  overflow-x: auto;
}

/* A browser scrolls by whole pixels, so without the padding it could stop short of an end. */
.chart {
  flex: 1 0 auto;
  padding-inline: 1px;
  display: grid;
  grid-auto-flow: column;
  grid-auto-columns: 1fr;
  font-size: 0.85rem;
  text-align: center;
}

/* The scroller would cut off a focus ring that's drawn outside. */
.column {
  outline-offset: -2px;
}

/* The tallest column fills the plot, so its total stands in the margin above. */
.plot {
  position: relative;
  display: flex;
  flex-direction: column;
  align-items: center;
  justify-content: flex-end;
  height: 12rem;
  margin: 1.75rem 0 0.4rem;
  border-bottom: 1px solid var(--border);
}

strong {
  display: block;
  margin: 0.2rem 0.35rem;
  font-variant-numeric: tabular-nums;
}

.plot + strong {
  margin-block: 0.6rem 0;
}

.part {
  flex: none;
  width: min(64%, 8rem);
  background: var(--tone);
  box-shadow: 0 -1px var(--card);
}

.part:first-of-type {
  border-radius: 4px 4px 0 0;
}

/* A quota is an outline for the column to fill. */
.mark {
  position: absolute;
  bottom: 0;
  width: min(94%, 10rem);
  border: 2px dashed var(--muted-foreground);
  border-bottom: none;
}

small {
  display: block;
  padding-inline: 0.35rem;
}

.legend {
  display: flex;
  flex-wrap: wrap;
  gap: 0.2rem 0.9rem;
  color: var(--muted-foreground);
  font-size: 0.8rem;
}

.legend span::before {
  content: "";
  display: inline-block;
  width: 0.65rem;
  height: 0.65rem;
  margin-inline-end: 0.35rem;
  border-radius: 3px;
  background: var(--tone);
}

.legend .quota::before {
  box-sizing: border-box;
  border: 1px dashed var(--muted-foreground);
  border-radius: 0;
  background: none;
}
