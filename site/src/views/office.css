aside { display: flex; flex-direction: column; overflow: hidden; border: 1px solid var(--rule); border-radius: 12px; background: var(--sheet); }
aside :global([role="tablist"]) { flex: none; gap: 0; margin: 0; scroll-margin: 8px; }
aside :global([role="tab"]) { flex: 1; justify-content: center; min-height: 42px; font-size: 1rem; }
.desk { margin: 0; padding: 0 14px; overflow-y: auto; }
.count { margin-left: 4px; padding: 0 6px; border-radius: 9px; background: var(--gold); color: var(--deep); font-size: 0.8rem; font-weight: 700; }
