.advice { display: flex; flex: none; align-items: center; gap: 12px; min-height: 44px; padding: 6px 8px 6px 14px; background: var(--deep); color: var(--sheet); }
.advice p { flex: 1; padding-right: 6px; }
.advice button { flex: none; background: var(--gold); color: var(--deep); font-weight: 700; }

.welcome { display: grid; gap: 8px; max-width: 860px; margin-inline: auto; text-align: center; }
