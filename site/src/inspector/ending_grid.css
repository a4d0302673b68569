section {
  display: grid;
  gap: 6px;
}

h3 {
  font-size: 1rem;
}

small {
  color: var(--muted-foreground);
}

.endings {
  display: grid;
  grid-template-columns: auto repeat(6, minmax(0, 1fr));
  align-items: center;
  gap: 3px;
}

.endings > small {
  font-size: 0.7rem;
  line-height: 1.1;
  text-align: center;
}

.cell {
  position: relative;
  justify-content: center;
  width: 100%;
  min-height: 28px;
  padding: 0;
  overflow: hidden;
  border-radius: 5px;
  background: var(--success-soft);
  color: var(--foreground);
  font-size: 0.76rem;
  font-variant-numeric: tabular-nums;
  text-align: center;
}

.cell.collides {
  background: var(--hatching);
}

.cell.undelivered {
  background: var(--muted);
  color: var(--muted-foreground);
  text-decoration: line-through;
}

.cell:hover {
  box-shadow: inset 0 0 0 1px var(--foreground);
}

.cell[aria-pressed="true"] {
  box-shadow: inset 0 0 0 2px var(--foreground);
}

.cell.best {
  background: var(--primary);
  color: var(--primary-foreground);
  font-weight: 700;
}

.cell.best::after {
  content: "★";
  position: absolute;
  top: 1px;
  right: 2px;
  font-size: 0.55rem;
  line-height: 1;
}
