/* Any wider, and Save would leave the pointer on a laptop's side panel, previewing an ending. */
.closing {
  width: 36rem;
  max-width: calc(100vw - 1rem);
}

/* A long list scrolls by itself, so that Save stays in sight. */
.products {
  display: grid;
  gap: 8px;
  max-height: max(100dvh - 19rem, 8rem);
  margin: -4px;
  padding: 4px;
  overflow-y: auto;
  scroll-padding-block: 2.5rem;
}

.line {
  display: grid;
  grid-template-columns: repeat(3, minmax(0, 1fr)) 4rem;
  align-items: center;
  gap: 2px 8px;
  overflow-wrap: anywhere;
}

.line > div {
  grid-column: 1 / -1;
  display: flex;
  flex-wrap: wrap;
  align-items: baseline;
  column-gap: 8px;
}

.line :is(input, select) {
  width: 100%;
  min-width: 0;
}

.price {
  font-variant-numeric: tabular-nums;
  text-align: right;
}

.line [role="alert"] {
  grid-column: 1 / -1;
}

/* On a phone, the markdown and the price need a row of their own. */
@media (width < 480px) {
  .line {
    grid-template-columns: repeat(2, minmax(0, 1fr));
  }

  .pricing {
    display: none;
  }
}
