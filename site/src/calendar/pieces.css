.area {
  position: absolute;
  left: calc((var(--week) - 1) * 100% / var(--weeks));
  width: calc((var(--last-week) - var(--week) + 1) * 100% / var(--weeks));
  top: calc((var(--facing) - 1) * var(--row) + 2px);
  height: calc((var(--last-facing) - var(--facing) + 1) * var(--row) - 4px);
}

/* A block has no z-index of its own, so that its name can stay above a tail that lies on it. */
.block {
  position: absolute;
  inset: 0 0 0 1px;
  display: flex;
  flex-direction: column;
  justify-content: space-between;
  align-items: stretch;
  gap: 0;
  width: auto;
  min-height: 0;
  padding: 0;
  overflow: hidden;
  border-radius: 8px 2px 2px 8px;
  background: var(--fill);
  box-shadow: inset 4px 0 var(--edge);
  color: var(--ink);
  text-align: left;
  cursor: grab;
}

.block:active {
  cursor: grabbing;
}

.block[aria-pressed="true"] {
  box-shadow: inset 4px 0 var(--edge), inset 0 0 0 2px var(--ink);
  touch-action: none;
}

/* A tail would cover the block's own focus ring, so this one is drawn above the tails. */
.block:focus-visible {
  outline: none;
}

.area:has(> .block:focus-visible)::after {
  content: "";
  position: absolute;
  inset: -2px;
  z-index: 5;
  border: 3px solid var(--primary);
  border-radius: 8px;
  pointer-events: none;
}

.name,
.waste,
.orders {
  pointer-events: none;
}

.edge {
  position: absolute;
  z-index: 4;
}

.edge-left {
  inset: 0 auto 0 0;
  width: 7px;
  cursor: ew-resize;
}

.edge-right {
  inset: 0 0 0 auto;
  width: 12px;
  cursor: ew-resize;
}

.edge-top {
  inset: 0 0 auto;
  height: 5px;
  cursor: ns-resize;
}

.edge-bottom {
  inset: auto 0 0;
  height: 7px;
  cursor: ns-resize;
}

.block:is(:hover, [aria-pressed="true"]) .edge-right::after {
  content: "";
  position: absolute;
  inset: calc(50% - 9px) 4px calc(50% - 9px) auto;
  width: 3px;
  border-radius: 2px;
  background: var(--ink);
}

.name {
  position: relative;
  z-index: 3;
  min-height: 0;
  padding: 5px 6px 0 10px;
  overflow: hidden;
  font-size: 0.8rem;
  font-weight: 650;
  line-height: 1.2;
  white-space: normal;
}

.one-line .name {
  white-space: nowrap;
  text-overflow: ellipsis;
}

.thin .name {
  padding-top: 3px;
}

.brief .name {
  padding-inline: 7px 2px;
  font-size: 0.68rem;
}

.orders {
  position: relative;
  z-index: 3;
  display: grid;
  grid-auto-flow: column;
  grid-auto-columns: minmax(0, 1fr);
  padding-bottom: 4px;
  font-size: 0.72rem;
}

.orders span {
  display: flex;
  justify-content: center;
  align-items: center;
  gap: 2px;
}

.orders .skipped {
  opacity: 0.45;
}

.thin .orders {
  display: none;
}

/* The margin leaves room for the flag. */
.waste {
  z-index: 3;
  display: flex;
  flex: none;
  align-items: center;
  align-self: end;
  margin: auto 18px 0 0;
  padding: 0 3px;
  border-radius: 4px;
  background: var(--wash);
  font-size: 0.7rem;
  line-height: 1.2;
  white-space: nowrap;
}

.brief .waste {
  align-self: start;
  margin: auto 0 0 4px;
  padding: 0 1px;
}

/* One facing is just high enough for two lines, if they're set tight. */
.thin:has(.waste) .name {
  padding-top: 0;
  font-size: 0.68rem;
}

.tail {
  z-index: 1;
  border: 1px dashed var(--edge);
  border-left: 0;
  border-radius: 0 8px 8px 0;
  background: var(--wash);
  color: var(--ink);
  font-size: 0.7rem;
  pointer-events: none;
}

.tail.selected {
  border: 2px dashed var(--ink);
  border-left: 0;
}

.tail > svg {
  position: absolute;
  inset: 0;
  width: 100%;
  height: 100%;
  fill: var(--fill);
  opacity: 0.62;
}

.leftovers {
  position: absolute;
  top: 50%;
  left: 4px;
  translate: 0 -50%;
  white-space: nowrap;
}

.sticker {
  position: absolute;
  top: 3px;
  left: 4px;
}

.collision {
  z-index: 2;
  display: grid;
  place-items: center end;
  padding-right: 6px;
  border: 2px solid var(--clash);
  border-radius: 8px;
  background: var(--hatching);
  color: var(--clash);
  pointer-events: none;
}

.suggestion {
  z-index: 2;
  display: grid;
  place-items: center end;
  padding-right: 1px;
  border-right: 2px dotted var(--foreground);
  pointer-events: none;
}

.suggestion :global(svg) {
  scale: -1 1;
  fill: currentColor;
}

.refused {
  z-index: 5;
  display: grid;
  place-content: center;
  border: 2px dashed var(--clash);
  border-radius: 8px;
  background: color-mix(in srgb, var(--card) 70%, transparent);
  color: var(--clash);
  font-size: 1.3rem;
  pointer-events: none;
}
