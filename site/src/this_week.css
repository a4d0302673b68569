.this-week {
  display: flex;
  flex-wrap: wrap;
  align-items: center;
  justify-content: end;
  gap: 4px 6px;
  margin: -9px 0 8px;
  padding-bottom: 5px;
  border-bottom: 1px solid var(--border);
  outline: none;
}

p {
  margin-right: auto;
  padding-left: 8px;
  border-left: 4px solid var(--now);
}

@media (width < 480px) {
  p {
    flex-basis: 100%;
  }
}
