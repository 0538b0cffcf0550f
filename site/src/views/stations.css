.choices { display: grid; grid-template-columns: 2rem repeat(3, 1fr); gap: 4px; }
.choices small { grid-row: span 2; }

/* An estimate's room is kept while it's being worked out, so that no tick box moves. */
#total { min-height: 1lh; font-weight: 600; }
.takings { min-height: 2lh; }
