.inspector {
  display: grid;
  grid-template-columns: minmax(0, 1fr);
  align-content: start;
  gap: 4px;
}

.stack {
  --gap: 12px;
  margin: 0;
  padding: 8px 0 0;
}

header {
  display: flex;
  align-items: center;
  gap: 4px;
  margin: -14px -16px 0;
  padding: 12px 16px;
  border-radius: 13px 13px 0 0;
  background: var(--fill);
  color: var(--ink);
}

header .emblem {
  font-size: 1.6rem;
}

header div {
  flex: 1;
  min-width: 0;
}

h2 {
  font-size: 1.1rem;
  overflow-wrap: anywhere;
}

header p {
  font-size: 0.82rem;
}

header button {
  color: inherit;
}
