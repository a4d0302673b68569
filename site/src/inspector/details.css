.details {
  display: grid;
  gap: 8px;
}

h3 {
  margin-top: 6px;
  font-size: 1rem;
}

.fields {
  display: grid;
  grid-template-columns: repeat(2, minmax(0, 1fr));
  align-items: end;
  gap: 8px 10px;
}

label {
  gap: 2px;
  font-size: 0.86rem;
}

input,
select {
  width: 100%;
  min-width: 0;
}

small {
  color: var(--muted-foreground);
}
