.caption {
  margin-block: 12px 8px;
  color: var(--muted-foreground);
  overflow-wrap: anywhere;
}

.sheet {
  --background: var(--card);
}

.sheet :global(td) {
  height: auto;
  padding-block: 6px;
}

.sheet :global(tr):has(.closed) {
  --row-background: color-mix(in srgb, var(--foreground) 7%, var(--card));
}

.closed {
  margin-right: 3px;
  color: var(--muted-foreground);
  font-size: 0.75rem;
}
