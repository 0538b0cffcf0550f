.ledger { width: min(780px, 100vw - 24px); max-width: none; }
.verdict, figure { text-align: center; }
.verdict h2 { font-size: 2.4rem; font-style: italic; color: var(--primary-text); }
.actions { justify-content: space-between; }
