.closing {
  width: 48rem;
  max-width: calc(100vw - 1rem);
}

/* A long list scrolls by itself, so that Save stays in sight. */
.products {
  display: grid;
  gap: 8px;
  max-height: max(100dvh - 19rem, 8rem);
  margin: -4px;
  padding: 4px;
  overflow-y: auto;
  scroll-padding-block: 2.5rem;
}

.line {
  display: grid;
  grid-template-columns: minmax(0, 1fr) repeat(3, 7rem) 4rem;
  align-items: center;
  gap: 2px 8px;
  overflow-wrap: anywhere;
}

.line > div {
  display: grid;
}

.line :is(input, select) {
  width: 100%;
  min-width: 0;
}

.price {
  font-variant-numeric: tabular-nums;
  text-align: right;
}

.line [role="alert"] {
  grid-column: 1 / -1;
}

/* In a narrow window, the name needs a row of its own, and so do the markdown and the price. */
@media (width < 680px) {
  .line {
    grid-template-columns: repeat(2, minmax(0, 1fr));
  }

  .line > div {
    grid-column: 1 / -1;
  }

  .line > small:is(:first-child, .pricing) {
    display: none;
  }
}
