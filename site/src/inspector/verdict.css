/* Most verdicts fit in this height, so picking a choice below seldom changes it. A longer one
   grows, and then steady.stet keeps the choice under the pointer. */
.verdict {
  display: grid;
  align-content: center;
  gap: 2px;
  min-height: 9.6rem;
  padding: 8px 12px;
  border-left: 4px solid var(--input);
  border-radius: 8px;
  background: var(--muted);
  line-height: 1.35;
  overflow-wrap: anywhere;
}

/* This leaves room for the line about a pull, which comes and goes with the ending. */
.may-pull {
  min-height: 10.85rem;
}

.advice {
  display: flex;
  flex-wrap: wrap;
  align-items: center;
  gap: 2px 8px;
}

.badge {
  background: var(--card);
}

.clears {
  border-color: var(--success);
  background: var(--success-soft);
}

.collides {
  border-color: var(--clash);
  background: var(--destructive-soft);
}

.loss {
  color: var(--clash);
  font-weight: 600;
}

.wait {
  color: var(--muted-foreground);
}

.wait button {
  white-space: normal;
}
