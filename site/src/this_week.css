.this-week {
  display: flex;
  flex-wrap: wrap;
  align-items: center;
  justify-content: end;
  gap: 4px 6px;
  margin: -6px 0 10px;
  padding-bottom: 8px;
  border-bottom: 1px solid var(--border);
  outline: none;
}

p {
  margin-right: auto;
  padding-left: 8px;
  border-left: 4px solid var(--now);
}
