.waterfall {
  display: grid;
  overflow-x: auto;
}

.step {
  --bar: var(--input);
  display: grid;
  gap: 0;
  border-radius: var(--radius);
  font-size: 0.85rem;
}

.total { --bar: var(--chart-1) }
.gain { --bar: var(--success-mark) }
.loss { --bar: light-dark(#dd4b45, #f0766e) }

button.step:hover { background: var(--muted) }
button.step[aria-pressed="true"] { background: var(--selected) }
button.step:focus-visible { outline-offset: -2px }

.label {
  color: var(--muted-foreground);
}

.figure {
  font-weight: 600;
  font-variant-numeric: tabular-nums;
}

/* A track's ::after is its bar, and its ::before is the line that leads on to the next bar. */
.track {
  --low: min(var(--from), var(--to));
  --length: max(2px, max(var(--from), var(--to)) - var(--low));
  position: relative;
}

.track::after,
.step:not(:last-child) .track::before {
  content: "";
  position: absolute;
}

.track::after {
  border-radius: 3px;
  background: var(--bar);
}

/* The totals fade out at their foot when the axis doesn't start at zero. */
.cut-off .total .track::after {
  background: linear-gradient(var(--upward), transparent, var(--bar) 2.5rem);
}

@media (prefers-reduced-motion: no-preference) {
  .track::before,
  .track::after {
    transition: inset 0.3s, width 0.3s, height 0.3s;
  }
}

/* The bars stand side by side where there's room, and otherwise lie one under another. */
@media (width >= 56rem) {
  .waterfall { grid-auto-flow: column; grid-auto-columns: 1fr }
  .step { grid-template-columns: 1fr; align-content: start; padding: 0.6rem 0; text-align: center }
  .figure { padding-inline: 0.25rem }
  .track { --upward: to top; height: 12rem; margin-bottom: 0.5rem }
  .track { border-bottom: 1px solid var(--border) }
  .track::after { inset: auto 18% var(--low); height: var(--length) }
  .track::before { inset: auto -18% var(--to) 82%; border-top: 1px dashed var(--input) }
}

@media (width < 56rem) {
  .step { grid-template-columns: 5.5rem 1fr 7rem; align-items: center; text-align: start }
  .label { order: -1 }
  .figure { text-align: end }
  .track { --upward: to right; height: 2.25rem }
  .track::after { inset: 18% auto 18% var(--low); width: var(--length) }
  .track::before { inset: 82% auto -18% var(--to); border-left: 1px dashed var(--input) }
}
