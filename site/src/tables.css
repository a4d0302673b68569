.caption {
  margin-block: 12px 8px;
  color: var(--muted-foreground);
  overflow-wrap: anywhere;
}

.sheet {
  --background: var(--card);
}

.sheet :global(td) {
  height: auto;
  padding-block: 6px;
}
