.help {
  width: 58rem;
  max-width: calc(100vw - 2rem);
}

h2 {
  outline: none;
}

h3 {
  margin: 14px 0 6px;
  font-size: 1rem;
}

.halves {
  display: grid;
  grid-template-columns: repeat(auto-fit, minmax(min(20rem, 100%), 1fr));
  gap: 0 32px;
}

ul {
  display: grid;
  gap: 6px;
  margin: 0;
}
