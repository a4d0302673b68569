.scroller {
  overflow-x: auto;
  padding-bottom: 2px;
}

.calendar {
  --row: clamp(30px, 384px / var(--facings), 64px);
  display: grid;
  grid-template-columns: 2.5rem 1fr;
  min-width: calc(2.5rem + var(--weeks) * var(--least-week));
  user-select: none;
}

.corner,
.facings {
  color: var(--muted-foreground);
  font-size: 0.7rem;
}

.corner {
  padding-top: 5px;
}

.facings {
  display: grid;
  grid-auto-rows: var(--row);
  place-items: center end;
  padding-right: 0.5rem;
  position: relative;
}

.facings::before {
  content: "Shelf width, in facings";
  position: absolute;
  inset: 0 auto 0 0;
  writing-mode: vertical-rl;
  rotate: 180deg;
  text-align: center;
}

.weeks {
  display: grid;
  grid-template-columns: repeat(var(--weeks), minmax(0, 1fr));
}

.week {
  display: grid;
  justify-items: center;
  gap: 0;
  justify-content: center;
  padding: 3px 0 5px;
  border-radius: 6px 6px 0 0;
  line-height: 1.2;
  white-space: nowrap;
}

.week small {
  color: var(--muted-foreground);
  font-size: 0.68rem;
}

.week.closed {
  background: var(--past);
}

.week b :global(svg) {
  margin-right: 2px;
  font-size: 0.7rem;
  opacity: 0.7;
}

/* This week has an outline, and the week on show a fill, so one week can have both. */
.week[aria-current] {
  box-shadow: inset 2px 0 var(--now), inset -2px 0 var(--now), inset 0 3px var(--now);
}

.week:hover {
  background: var(--muted);
}

.week[aria-pressed="true"] {
  background: var(--primary);
  color: var(--primary-foreground);
}

.week[aria-pressed="true"] small {
  color: inherit;
}

.cursor {
  position: absolute;
  inset-block: 0;
  left: calc((var(--week) - 1) * 100% / var(--weeks));
  width: calc(100% / var(--weeks));
  background: color-mix(in srgb, var(--primary) 22%, transparent);
  pointer-events: none;
}

/* These two lie over the blocks and their tails, but under the names. */
.past,
.now {
  position: absolute;
  inset-block: 0;
  z-index: 2;
  pointer-events: none;
}

.past {
  left: 0;
  width: calc(var(--closed) * 100% / var(--weeks));
  background: var(--past);
}

.now {
  left: calc((var(--week) - 1) * 100% / var(--weeks));
  width: calc(100% / var(--weeks));
  border: 2px solid var(--now);
  border-top: 0;
}

#board {
  position: relative;
  isolation: isolate;
  outline: none;
  cursor: crosshair;
  height: calc(var(--row) * var(--facings));
  border-radius: 4px;
  box-shadow: 0 0 0 1px var(--border);
  background:
    linear-gradient(to right, var(--border) 1px, transparent 0) -1px 0 / calc(100% / var(--weeks)) 100%,
    linear-gradient(var(--muted) 50%, transparent 0) 0 0 / 100% calc(var(--row) * 2);
}

.invitation {
  display: grid;
  place-content: center;
  height: 100%;
  color: var(--muted-foreground);
  font-size: 1.1rem;
  pointer-events: none;
}
