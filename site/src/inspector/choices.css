.choices {
  display: grid;
  gap: 8px;
}

.choices > small {
  color: var(--muted-foreground);
}

.choice {
  display: grid;
  grid-template: "title gain" auto "terms bars" auto "totals bars" auto / minmax(0, 1fr) 6rem;
  align-content: center;
  justify-content: stretch;
  gap: 1px 8px;
  width: 100%;
  min-height: 5.6rem;
  padding: 8px 12px;
  border: 1px solid var(--border);
  border-radius: 10px;
  line-height: 1.35;
  text-align: left;
  white-space: normal;
}

button.choice {
  border-color: var(--input);
  box-shadow: 0 1px 2px #0002;
}

button.choice:hover {
  border-color: var(--primary);
  background: var(--muted);
}

button.choice[aria-pressed="true"] {
  border-color: var(--primary);
  background: var(--selected);
  box-shadow: inset 0 0 0 1px var(--primary);
}

.title {
  grid-area: title;
}

.gain {
  grid-area: gain;
  justify-self: end;
  white-space: nowrap;
}

.terms {
  grid-area: terms;
}

.totals {
  grid-area: totals;
  color: var(--muted-foreground);
  font-size: 0.82rem;
}

.unavailable {
  border-style: dashed;
  color: var(--muted-foreground);
}

.why {
  grid-column: 1 / -1;
}

.bars {
  grid-area: bars;
  align-self: end;
  display: flex;
  height: 2.3rem;
  border-bottom: 1px solid var(--input);
}

.bars span {
  flex: 1;
  display: flex;
  align-items: end;
  min-width: 0;
  padding-inline: 0.5px;
}

.bars i {
  flex: 1;
  border-radius: 2px 2px 0 0;
  background: var(--edge);
}

.bars .late {
  background: color-mix(in srgb, var(--clash) 12%, transparent);
}

.bars .late i {
  background: var(--clash);
}
