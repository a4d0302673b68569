.caption {
  margin-bottom: 8px;
  color: var(--muted-foreground);
  overflow-wrap: anywhere;
}
