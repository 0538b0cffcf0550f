@import "stet/look";

@palette { color: #1f6570; gray: warm }

:root {
  color-scheme: light;
  --font-heading: "Iowan Old Style", "Palatino Linotype", Palatino, Georgia, "Liberation Serif", serif;
  --font-size: 14px;
  --paper: #f1e9d6;
  --sheet: #fcf8ee;
  --rule: #dccfb2;
  --deep: #1b363b;
  --gold: #f3c55b;
}

body { background: var(--paper); }
h1, h2, h3, p, ul, ol, dl, dd, figure { margin: 0; }
ul, ol { padding: 0; list-style: none; }
li { margin: 0; }
h1, h2, h3 { font-family: var(--font-heading); letter-spacing: 0; }
h2 { font-size: 1.35rem; }
h3 { font-size: 1.15rem; }
canvas { display: block; }

/* The lists in the side panel. */
.entries > li { display: grid; gap: 5px 8px; padding: 10px 0; }
.entries > li + li { border-top: 1px solid var(--rule); }
.entries header { display: flex; align-items: center; justify-content: space-between; gap: 8px; }
.entries p, .entries header span, .entries label { font-size: 0.82rem; }
.actions { display: flex; flex-wrap: wrap; align-items: center; gap: 6px; }

/* News goes over the mountains, where it hides no button. */
@media (min-width: 1100px) {
  .toasts { --toasts-inset: 4.2rem 45vw auto auto; }
}
