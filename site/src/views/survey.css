.survey { display: grid; grid-template-columns: minmax(0, 1fr); gap: 2px; width: 100%; max-width: 860px; margin-inline: auto; }
header { display: flex; flex-wrap: wrap; align-items: center; gap: 6px 8px; margin-bottom: 4px; }
h2 { margin-right: auto; }
input { width: 100%; height: 20px; min-height: 0; margin: 0; }
header, input { scroll-margin: 8px; }

/* The heading has a line to itself, so that "Loads" stays put as the words change. */
.several h2 { flex-basis: 100%; }
.loads { display: flex; align-items: center; gap: 8px; margin-right: auto; }
.loads button { min-width: 40px; }

.outlook { display: flex; flex-wrap: wrap; justify-content: space-between; gap: 2px 12px; }
#outlook { flex-basis: 100%; }
ul { display: flex; align-items: center; gap: 10px; font-size: 0.82rem; }
i { display: inline-block; width: 9px; height: 9px; margin-right: 4px; border-radius: 50%; }

/* An estimate's room is kept while it's being worked out, so that nothing jumps. */
#estimate { flex: 1 1 28rem; min-height: 1lh; font-weight: 600; }

@media (max-width: 700px) {
  #estimate { min-height: 2lh; }
  .several #estimate { min-height: 3lh; }
}

@media (pointer: coarse) {
  .loads button { min-width: 44px; min-height: 36px; }
}

/* Here the panel has only the height that the map leaves it, and a long estimate grows downward. */
@media (min-width: 1100px) {
  .several { align-self: start; }
  .several header { row-gap: 2px; margin-bottom: 0; }
  .several h2 { line-height: 1.1; }
  .outlook { line-height: 1.3; }
}
