/* It's always one row, so that the calendar stays still as collisions come and go. */
.collisions {
  display: flex;
  align-items: center;
  gap: 12px;
  height: 40px;
  margin: -6px 0 4px;
  outline: none;
  white-space: nowrap;
}

b {
  display: flex;
  align-items: center;
  gap: 6px;
}

.muted {
  overflow: hidden;
  text-overflow: ellipsis;
}

ul {
  flex: 1;
  display: flex;
  gap: 6px;
  margin: 0;
  padding: 2px;
  overflow-x: auto;
  list-style: none;
  scrollbar-width: thin;
}

li {
  margin: 0;
}

button {
  flex: none;
  white-space: nowrap;
}

.chip {
  border-color: transparent;
  border-radius: 999px;
  background: var(--destructive-soft);
  box-shadow: none;
}
