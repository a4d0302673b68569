@import "stet/look";

@palette { color: #0b7a5c; gray: warm }

:root {
  --font-size: 14px;
  --paper: light-dark(#f6f2ea, #151412);
  --clash: light-dark(#cf1f2e, #ff7078);
  --now: light-dark(#d97a00, #ffb84d);
  --past: light-dark(#4a443526, #00000066);
  --hatching: repeating-linear-gradient(
    -45deg,
    color-mix(in srgb, var(--clash) 26%, transparent) 0 3px,
    transparent 3px 8px
  );
}

html,
body {
  background: var(--paper);
}

h2,
h3,
p {
  margin: 0;
}

dialog h2 {
  margin-bottom: 12px;
}

/* Resolve all's question has a line for each harm, and a long list of them scrolls by itself. */
[role="alertdialog"] p {
  max-height: calc(100dvh - 16rem);
  overflow-y: auto;
  overflow-wrap: anywhere;
  white-space: pre-line;
}

/* A product's colors all come from the --hue of its flavor. */
.flavored {
  --fill: light-dark(oklch(0.88 0.105 var(--hue)), oklch(0.45 0.095 var(--hue)));
  --wash: light-dark(oklch(0.965 0.025 var(--hue)), oklch(0.28 0.035 var(--hue)));
  --edge: light-dark(oklch(0.64 0.15 var(--hue)), oklch(0.72 0.14 var(--hue)));
  --ink: light-dark(oklch(0.29 0.07 var(--hue)), oklch(0.97 0.025 var(--hue)));
}

.emblem {
  display: inline-grid;
  flex: none;
  place-content: center;
  width: 1.55em;
  height: 1.55em;
  margin-right: 0.3em;
  border-radius: 50%;
  background: light-dark(#fffd, #0005);
  font-weight: 400;
}

/* A markdown looks like the yellow sticker that a store would use. */
.sticker {
  padding: 0 5px;
  border-radius: 999px;
  background: #ffe03d;
  box-shadow: 0 0 0 1px #c21807;
  color: #b01405;
  font-size: 0.7rem;
  font-weight: 800;
  white-space: nowrap;
}

/* A scroll bar that came and went with the page's length would shift the page sideways. */
html {
  overflow-y: scroll;
}

/* The stripes are a convenience store's awning. */
.page::before {
  content: "";
  display: block;
  height: 12px;
  background: linear-gradient(#0b7a5c 6px, #ffd95a 6px 9px, #f07fa0 9px);
}

.masthead,
main {
  max-width: 1600px;
  margin-inline: auto;
  padding-inline: 20px;
}

.masthead {
  display: flex;
  flex-wrap: wrap;
  align-items: center;
  gap: 12px 20px;
  padding-block: 14px;
}

.masthead .alert {
  flex-basis: 100%;
}

.masthead h1 {
  font-size: 1.5rem;
  font-weight: 800;
  letter-spacing: -0.02em;
}

main {
  display: grid;
  grid-template-columns: minmax(0, 1fr) 370px;
  grid-template-rows: auto auto 1fr;
  align-items: start;
  gap: 12px;
  padding-bottom: 32px;
}

main > aside {
  grid-area: 1 / 2 / span 3;
}

.panel {
  min-width: 0;
  padding: 14px 16px;
  border: 1px solid var(--border);
  border-radius: 14px;
  background: var(--card);
}

.toolbar {
  --gap: 2px;
}

@media (width < 1000px) {
  .masthead,
  main {
    padding-inline: 10px;
  }

  main {
    grid-template: none / minmax(0, 1fr);
  }

  main > aside {
    grid-area: auto;
  }
}
