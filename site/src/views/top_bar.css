header { display: flex; flex-wrap: wrap; align-items: center; gap: 6px 22px; padding: 8px 18px; background: var(--deep); color: var(--sheet); }
h1 { font-size: 1.45rem; font-style: italic; font-weight: 500; color: inherit; }

.almanac { display: flex; flex: 1; align-items: center; justify-content: center; gap: 12px; }
.today { display: grid; flex: none; width: 13.5rem; line-height: 1.3; white-space: nowrap; }
.today span { font-size: 0.8rem; color: #b9d2d0; }
.today b { color: var(--gold); }

.years { display: flex; flex: 0 1 260px; align-items: end; gap: 1px; height: 30px; min-width: 100px; }
.years i { flex: 1; height: 2px; border-radius: 1px; background: #ffffff38; }
.years .known { background: #62a9ae; }
.years .flood { background: #de9a52; }
.years .now { background: white; }

.speeds { display: flex; gap: 2px; padding: 2px; border-radius: 10px; background: #ffffff1a; }
.speeds button { min-height: 32px; padding: 0 10px; border: 0; background: none; box-shadow: none; color: inherit; }
.speeds button[aria-pressed="true"] { background: var(--sheet); color: var(--deep); }

#money { min-width: 7rem; margin-left: auto; font: 600 1.5rem var(--font-heading); font-variant-numeric: lining-nums tabular-nums; text-align: right; color: var(--gold); }

@media (max-width: 700px) {
  header { gap: 6px 8px; padding: 8px 12px; }
  .almanac { flex-basis: 100%; justify-content: space-between; }
}
