/* Its height is fixed, so that the calendar stays still as collisions come and go. */
.collisions {
  display: flex;
  align-items: center;
  gap: 12px;
  height: 52px;
  margin: -10px 0 0;
  outline: none;
  white-space: nowrap;
}

b {
  display: flex;
  align-items: center;
  gap: 6px;
}

.muted {
  overflow: hidden;
  text-overflow: ellipsis;
}

ul {
  flex: 1;
  display: flex;
  gap: 6px;
  margin: 0;
  padding: 2px;
  overflow-x: auto;
  list-style: none;
  scrollbar-width: thin;
}

li {
  margin: 0;
}

button {
  flex: none;
  white-space: nowrap;
}

.chip {
  display: grid;
  gap: 0;
  padding: 3px 10px 3px 8px;
  border-color: transparent;
  background: var(--destructive-soft);
  box-shadow: none;
  font-size: 0.78rem;
  line-height: 15px;
}

.chip > span {
  display: flex;
  gap: 4px;
}

.name {
  max-width: 15em;
  overflow: hidden;
  text-overflow: ellipsis;
}

small {
  color: var(--muted-foreground);
  font-size: inherit;
  font-weight: 400;
}

/* On a phone, the names need a row of their own. */
@media (width < 600px) {
  .collisions {
    flex-wrap: wrap;
    justify-content: space-between;
    row-gap: 0;
    height: 88px;
  }

  ul {
    flex-basis: 100%;
    order: 1;
  }
}
