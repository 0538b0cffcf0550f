.choices { display: grid; grid-template-columns: 2rem repeat(3, 1fr); gap: 4px; }
.choices small { grid-row: span 2; }
