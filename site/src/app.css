.page { min-height: 100dvh; background: var(--paper); }
main { display: grid; grid-template-columns: minmax(0, 1fr); gap: 12px; padding: 12px; }
.river { display: flex; flex-direction: column; overflow: hidden; border: 1px solid var(--rule); border-radius: 12px; background: var(--sheet); }

.bench { display: grid; flex: 1; grid-template-columns: minmax(0, 1fr); align-items: center; min-height: 0; padding: 8px 16px; overflow-y: auto; }

/* On a wide screen everything fits the window, and the map is as large as that allows. */
@media (min-width: 1100px) {
  .page { display: grid; grid-template-rows: auto minmax(0, 1fr); height: 100dvh; min-height: 740px; }
  main { grid-template-columns: minmax(0, max(720px, (100dvh - 372px) / 0.52)) clamp(340px, 27vw, 420px); justify-content: center; }
  .bench { padding-block: 4px; }
}
