.survey { display: grid; grid-template-columns: minmax(0, 1fr); gap: 2px; max-width: none; }
header { display: flex; flex-wrap: wrap; align-items: center; gap: 6px 8px; }
h2 { margin-right: auto; }
input { width: 100%; height: 20px; min-height: 0; margin: 0; }
