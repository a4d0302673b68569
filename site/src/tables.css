.caption {
  margin-block: 12px 8px;
  color: var(--muted-foreground);
  overflow-wrap: anywhere;
}

.sheet {
  --background: var(--card);
}

/* A heading that needs more room, for a sort's number or a wider font, runs into its padding. */
.sheet :global(th.numeric) {
  padding-left: 0;
}

.sheet :global(th button) {
  max-width: none;
}

.sheet :global(td) {
  height: auto;
  padding-block: 6px;
}

.sheet :global(tr):has(.closed) {
  --row-background: color-mix(in srgb, var(--foreground) 7%, var(--card));
}

.closed {
  margin-right: 3px;
  color: var(--muted-foreground);
  font-size: 0.75rem;
}
