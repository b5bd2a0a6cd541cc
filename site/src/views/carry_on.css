.preview { width: min(64rem, 100vw - 2rem); max-width: none }
h2 { outline: none }
.parts { display: grid; grid-template-columns: minmax(0, 1fr) 24rem; gap: 1.25rem }

@media (max-width: 60rem) {
  .parts { grid-template-columns: minmax(0, 1fr) }
}

.new-marks { display: flex; flex-direction: column; gap: 0.8rem; min-width: 0; font-variant-numeric: tabular-nums }
dl { display: grid; grid-template-columns: auto 1fr; align-items: baseline; gap: 0.2rem 1rem; margin: 0 }
dt { color: var(--faint-ink); font-weight: 400 }
dd { margin: 0; font-weight: 600 }
ul { flex: none; max-height: 7rem; margin: 0; overflow-y: auto; color: var(--flag) }
.marks-left { min-height: 0; max-height: 16rem }
.new-marks :global(:is(th, td)) { height: auto; padding: 0.3rem 0.5rem }
