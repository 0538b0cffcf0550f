.quarry { grid-template-columns: 68px minmax(0, 1fr); }
.heap { grid-row: span 3; align-self: center; }
.bare { opacity: 0.25; }
