.totals,
.balance {
  display: flex;
  flex-wrap: wrap;
  gap: 8px 28px;
  margin: 0;
}

.totals {
  column-gap: 20px;
}

.figure {
  position: relative;
}

.figure::before {
  content: attr(data-sign);
  position: absolute;
  bottom: 2px;
  left: -19px;
  color: var(--muted-foreground);
  font-size: 1.1rem;
}

dt {
  color: var(--muted-foreground);
  font-size: 0.75rem;
  font-weight: 400;
}

dd {
  margin: 0;
  font-size: 1.2rem;
  font-weight: 700;
  font-variant-numeric: tabular-nums;
}

#profit {
  color: var(--primary-text);
}

@media (width < 480px) {
  .totals,
  .balance {
    column-gap: 16px;
  }

  .figure::before {
    left: -12px;
    font-size: 0.9rem;
  }

  dt {
    font-size: 0.68rem;
  }

  dd {
    font-size: 1rem;
  }
}
