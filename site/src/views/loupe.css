.loupe { display: grid; width: 100%; max-width: 920px; margin-inline: auto; grid-template: "lens title title" auto "lens record side" 1fr / 176px minmax(0, 1fr) 196px; gap: 6px 20px; scroll-margin: 8px; }
.lens { grid-area: lens; align-self: center; overflow: hidden; border-radius: 50%; background: radial-gradient(#35666c, var(--deep) 72%); box-shadow: 0 0 0 3px #c9a75a; }
header { grid-area: title; }
.record { grid-area: record; display: grid; align-content: space-between; gap: 4px; max-width: 480px; }
.side { grid-area: side; display: grid; align-content: space-between; gap: 6px; }

.measurements { display: grid; grid-template-columns: repeat(4, auto); gap: 0 6px; white-space: nowrap; }
.measurements dt { font-size: 0.78rem; }
.measurements dd { font-size: 1rem; font-weight: 600; font-variant-numeric: tabular-nums; }

.offers { display: block; }
.offers div { display: flex; align-items: baseline; justify-content: space-between; padding: 2px 0; border-bottom: 1px dotted var(--rule); }
button[aria-pressed="true"] { background: var(--gold); }
.price { font-weight: 700; color: #1d6b34; }

@media (max-width: 700px) {
  .loupe { grid-template: "lens title" "record record" "side side" / 120px minmax(0, 1fr); align-items: center; gap: 10px 14px; }
}
