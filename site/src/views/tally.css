.tally { display: flex; align-items: center; gap: 12px; padding: 4px 16px; border-bottom: 1px solid var(--rule); background: #f5eedc; }
dl { display: grid; flex: 1; grid-template-columns: repeat(5, 1fr); gap: 0; line-height: 1.25; }
dl > div { position: relative; text-align: center; }
dt, small { font-size: 0.78rem; color: var(--muted-foreground); }
dd { font-variant-numeric: tabular-nums; }

small::before { content: "· "; }

/* The figures read as a sum. */
dl > div + div::before { content: "+"; position: absolute; top: 25%; left: -4px; color: #8d7f60; }
dl > div:nth-child(2)::before { content: "="; }

@media (max-width: 700px) {
  .tally { flex-wrap: wrap; justify-content: center; gap: 4px; padding: 6px 4px; }
  dl { flex-basis: 100%; }
  small::before { content: none; }
  dt, small { display: block; font-size: 0.75rem; }
}
