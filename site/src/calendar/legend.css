.legend {
  --hue: 245;
  display: flex;
  flex-wrap: wrap;
  gap: 4px 14px;
  margin: 8px 0 -4px;
  padding: 0;
  color: var(--muted-foreground);
  font-size: 0.78rem;
}

li {
  display: flex;
  align-items: center;
  gap: 5px;
  margin: 0;
}

i {
  width: 20px;
  height: 12px;
  border-radius: 3px;
}

.ordering {
  background: var(--fill);
  box-shadow: inset 3px 0 var(--edge);
}

.leftovers {
  background: var(--fill);
  clip-path: polygon(0 0, 100% 50%, 0 100%);
}

.clash {
  border: 1px solid var(--clash);
  background: var(--hatching);
}

.shaded {
  background: var(--past);
}

.outlined {
  border: 2px solid var(--now);
}

.flag :global(svg) {
  scale: -1 1;
  fill: currentColor;
}

.hint {
  margin-left: auto;
  font-style: italic;
}
