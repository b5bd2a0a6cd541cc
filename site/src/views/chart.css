.exposures h2 { overflow-wrap: anywhere; margin: 0; font-size: 1.15rem; letter-spacing: 0 }
.exposures small { color: var(--faint-ink); font-weight: 400 }
.exposures p { margin: 0.2rem 0 0.5rem }

@media screen {
  .chart { display: grid; grid-template: minmax(0, 1fr) / minmax(0, 1fr) minmax(33rem, max-content); height: 100% }
  .chart.put-away { display: none }

  .sheets { display: grid; align-content: start; gap: 1rem; padding: 1rem 1.25rem; overflow-y: auto }
  .controls { display: flex; flex-wrap: wrap; align-items: center; gap: 0.6rem }
  .controls select { width: auto }
  .controls p, .alert { margin: 0 }

  .leaf { padding: 3.4%; background: white; box-shadow: 0 1px 2px #0003, 0 8px 24px #0002 }
  .leaf > :global(svg) { width: 100%; height: auto }

  .exposures {
    display: grid;
    grid-template: auto auto minmax(0, 1fr) / minmax(0, 1fr);
    padding: 1rem;
    background: var(--panel);
    border-left: 1px solid var(--border);
  }

  /* The panel widens to fit the table and its scroll bar, but not for a long title. */
  .exposures :is(h2, p) { contain: inline-size }
  .exposure-table { align-self: start; max-height: 100%; scrollbar-gutter: stable }
}

@media screen and (max-width: 60rem) {
  .chart { grid-template-columns: minmax(0, 1fr); grid-template-rows: none }
  .exposures { border: 0 }
  .exposure-table { max-height: 80dvh }
}

@media print {
  .controls, .alert { display: none }
  .leaf { break-after: page }
  .leaf > :global(svg) { max-width: none }

  /* If anything is wider than the paper, the browser shrinks every page to fit it, chart and all. */
  .chart { overflow-x: clip }
  .exposures { width: 160mm; font-size: 9pt }
}
