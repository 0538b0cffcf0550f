.survey { display: grid; grid-template-columns: minmax(0, 1fr); gap: 2px; width: 100%; max-width: 920px; margin-inline: auto; }
header { display: flex; flex-wrap: wrap; align-items: center; gap: 6px 8px; margin-bottom: 4px; }
h2 { margin-right: auto; }
input { width: 100%; height: 20px; min-height: 0; margin: 0; }

.outlook { display: flex; flex-wrap: wrap; justify-content: space-between; gap: 2px 12px; }
#outlook { flex-basis: 100%; }
ul { display: flex; align-items: center; gap: 10px; font-size: 0.82rem; }
i { display: inline-block; width: 9px; height: 9px; margin-right: 4px; border-radius: 50%; }

/* An estimate's room is kept while it's being worked out, so that nothing jumps. */
#estimate { flex: 1 1 28rem; min-height: 1lh; font-weight: 600; }

@media (max-width: 700px) {
  #estimate { min-height: 2lh; }
}
