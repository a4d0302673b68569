.heading {
  display: flex;
  flex-wrap: wrap;
  align-items: center;
  gap: 6px 10px;
  margin: -4px 0 8px;
}

h2 {
  flex: 1 0 auto;
  font-size: 1rem;
}

h2 small {
  color: var(--muted-foreground);
  font-size: inherit;
  font-weight: 400;
}

input {
  flex: 1 1 14rem;
}

.scroller {
  overflow-x: auto;
}

.shelf {
  --rail: 32px;
  display: grid;
  grid-template-columns: repeat(var(--facings), minmax(0, 1fr));
  min-width: calc(var(--facings) * 25px);
  height: 124px;
  border-radius: 8px;
  background:
    linear-gradient(light-dark(#d9d5cc, #45423d), light-dark(#bdb8ad, #33312d)) bottom / 100% var(--rail) no-repeat,
    linear-gradient(light-dark(#dfdbd2, #0e0e0d), light-dark(#f7f5f0, #252422) 45%);
}

.bay {
  position: relative;
  grid-column: span var(--width, 1);
  display: grid;
  grid-template: minmax(0, 1fr) var(--rail) / minmax(0, 1fr);
  align-items: stretch;
  gap: 0;
  padding: 0;
  border-radius: 0;
  background: none;
}

.packets {
  display: flex;
}

.facing {
  position: relative;
  flex: 1;
}

/* A facing that's held but has run out shows the outline of a packet. */
.packet,
.bare::before {
  position: absolute;
  bottom: 0;
  left: 50%;
  width: min(82%, 56px);
  height: 66px;
  translate: -50% 0;
}

.bare::before {
  content: "";
  border: 1.5px dashed var(--edge);
  border-radius: 5px;
}

.packet {
  display: grid;
  place-content: center;
  translate: -50% calc(var(--layer) * -8px);
  scale: calc(1 - var(--layer) * 0.02);
  background:
    repeating-linear-gradient(90deg, #0002 0 1px, transparent 1px 3px) top / 100% 6px no-repeat,
    repeating-linear-gradient(90deg, #0002 0 1px, transparent 1px 3px) bottom / 100% 6px no-repeat,
    linear-gradient(100deg, #0001, #fff4 25%, transparent 55%, #0002),
    linear-gradient(var(--fill) 35%, var(--edge));
  clip-path: polygon(0 0, 100% 0, 96% 12%, 100% 50%, 96% 88%, 100% 100%, 0 100%, 4% 88%, 0 50%, 4% 12%);
  filter: brightness(calc(1 - var(--layer) * 0.12));
}

.packet .emblem {
  margin: 0;
  font-size: clamp(0.75rem, 20vw / var(--facings), 1.4rem);
}

.flash {
  position: absolute;
  top: 10px;
  left: 2px;
  rotate: -8deg;
}

.new {
  padding: 0 5px;
  border-radius: 3px;
  background: #d3202f;
  color: white;
  font-size: 0.7rem;
  font-weight: 800;
}

.tag {
  display: flex;
  flex-wrap: wrap;
  justify-content: center;
  align-content: start;
  column-gap: 6px;
  height: 22px;
  margin: 5px 3px;
  overflow: hidden;
  border-radius: 3px;
  background: var(--wash);
  box-shadow: inset 0 -2px var(--edge);
  color: var(--ink);
  font-size: 0.75rem;
  line-height: 22px;
  white-space: nowrap;
}

.waiting {
  display: flex;
  flex-wrap: wrap;
  column-gap: 16px;
  min-height: 1.5em;
  margin: 6px 0 -6px;
  color: var(--clash);
  font-size: 0.86rem;
}
