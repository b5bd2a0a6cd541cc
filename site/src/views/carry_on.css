.preview { width: min(64rem, 100vw - 2rem); max-width: none }
h2 { outline: none }
.parts { display: grid; grid-template-columns: minmax(0, 1fr) 24rem; gap: 1.25rem }

/* Only the parts scroll, so Accept and Cancel stay in view. The list juts into their padding. */
@media screen {
  .preview[open] { display: flex; flex-direction: column }
  .parts { min-height: 0; margin: 0 -1rem; padding-inline: 1rem; overflow-y: auto }
}

@media (max-width: 60rem) {
  .parts { grid-template-columns: minmax(0, 1fr) }
}

@media (max-width: 30rem) {
  .preview { width: calc(100vw - 1rem); padding-inline: 1rem }
}

.new-marks { display: flex; flex-direction: column; gap: 0.8rem; min-width: 0; font-variant-numeric: tabular-nums }
dl { display: grid; grid-template-columns: auto 1fr; align-items: baseline; gap: 0.2rem 1rem; margin: 0 }
dt { color: var(--faint-ink); font-weight: 400 }
dd { margin: 0; font-weight: 600 }
ul { flex: none; max-height: 7rem; margin: 0; overflow-y: auto; color: var(--flag) }
.marks-left { min-height: 0; max-height: 16rem }
