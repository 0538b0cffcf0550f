.quarry { grid-template-columns: 68px minmax(0, 1fr); }
.heap { grid-row: span 3; align-self: center; }
.bare { opacity: 0.25; }
.routine { display: flex; align-items: center; gap: 8px; font-weight: 400; white-space: nowrap; color: var(--muted-foreground); }
.routine select { flex: 1; min-width: 0; height: 28px; min-height: 0; padding-block: 0; font-size: inherit; color: var(--foreground); }
.unpaid { grid-column: 2; }
.better-rough { grid-column: 1 / -1; min-height: 1lh; color: #8a4b00; }
