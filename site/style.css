@import "stet/look";

@palette { color: #3d4fc4 }

:root {
  --radius: 10px;
}

/* The board needs more width than the look gives a page, and the bar lines up with it. */
@media (width >= 56rem) {
  main.flow {
    max-width: 92rem;
    padding: 1.25rem 2rem 3rem;
  }

  .shell > header {
    padding-inline: max(2rem, 50% - 44rem);
  }
}

@media (width < 64rem) {
  .if-room {
    display: none;
  }
}

/* A tablet's bar has no room for five links with their icons. */
@media (48rem < width < 72rem) {
  .shell > header nav svg {
    display: none;
  }
}

.notice + header {
  margin-top: 1.25rem;
}

.headline {
  flex: 1 1 18rem;
  font-size: 1.35rem;
}

/* These are the controls beside a screen's heading. */
.tools {
  display: flex;
  flex-wrap: wrap;
  align-items: center;
  gap: 0.5rem;
}

.tools :is(input, select) {
  width: auto;
  max-width: 15rem;
}

@media (width < 40rem) {
  .tools {
    display: grid;
    grid-template-columns: repeat(2, minmax(0, 1fr));
    width: 100%;
  }

  .tools :is(input, select, button) {
    width: 100%;
    max-width: none;
  }
}

.notice {
  max-width: none;
  display: flex;
  flex-wrap: wrap;
  align-items: center;
  gap: 0.1rem 0.75rem;
  padding: 0.5rem 0.9rem;
  border-radius: var(--radius);
  background: var(--selected);
}

.avatar {
  width: 1.5rem;
  height: 1.5rem;
  font-size: 0.625rem;
}

/* Each stage has one color, on the board and in the charts. It deepens as a deal gets closer. */
.stage-lead { --tone: light-dark(#c3cbf2, #414a7d) }
.stage-qualified { --tone: light-dark(#96a3ea, #5966b3) }
.stage-proposal { --tone: light-dark(#6475dc, #7d8be6) }
.stage-negotiation { --tone: light-dark(#3342ab, #b0baff) }
.stage-won { --tone: var(--success-mark) }
.stage-lost { --tone: var(--input) }

.caption {
  color: var(--muted-foreground);
  font-size: 0.8rem;
}

.signed {
  font-variant-numeric: tabular-nums;
  white-space: nowrap;
}

dialog.snapshot {
  width: 58rem;
  max-width: calc(100vw - 2rem);
}

tr:has(.team) :is(a, span) {
  font-weight: 650;
}

a.drill:not(:hover, .muted) {
  color: inherit;
}

a.drill:not(:hover) {
  text-decoration: none;
}
