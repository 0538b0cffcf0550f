.choices { display: grid; grid-template-columns: repeat(3, 1fr); gap: 4px; }
