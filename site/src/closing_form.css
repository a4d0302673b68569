.closing {
  width: 36rem;
  max-width: calc(100vw - 1rem);
}

/* A long list scrolls by itself, so that Save stays in sight. */
.products {
  display: grid;
  gap: 8px;
  max-height: max(100dvh - 19rem, 8rem);
  margin: -4px;
  padding: 4px;
  overflow-y: auto;
  scroll-padding-block: 2.5rem;
}

.line {
  display: grid;
  grid-template-columns: minmax(0, 1fr) repeat(2, min(7rem, 24%));
  align-items: center;
  gap: 2px 8px;
  overflow-wrap: anywhere;
}

.line > div {
  display: grid;
}

.line input {
  width: 100%;
  min-width: 0;
}

.line [role="alert"] {
  grid-column: 1 / -1;
}

/* On a phone, the name needs a row of its own. */
@media (width < 480px) {
  .line {
    grid-template-columns: repeat(2, minmax(0, 1fr));
  }

  .line > div {
    grid-column: 1 / -1;
  }

  .line > small:first-child {
    display: none;
  }
}
