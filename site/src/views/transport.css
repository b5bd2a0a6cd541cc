.transport { display: flex; flex-wrap: wrap; align-items: center; gap: 0.25rem }
.primary { min-width: 5.8rem }
.now { margin: 0 0 0 0.5rem; min-width: 11.5rem; font-variant-numeric: tabular-nums }
