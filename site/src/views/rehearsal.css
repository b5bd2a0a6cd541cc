.rehearsal { display: grid; align-content: start; gap: 0.5rem }
.scene { position: relative; height: clamp(12rem, 45dvh, 26rem); overflow: hidden; border-radius: var(--radius) }
.scene svg { position: absolute; inset: 0; width: 100%; height: 100% }
.taken { --ink: var(--faint-ink); --ones: var(--faint-ink); --twos: var(--faint-ink); opacity: 0.75 }
.taken .arc { stroke-dasharray: 3 3 }
.new .arc { stroke: var(--grip); stroke-width: 1.5 }
.play { min-width: 5.8rem }
.now { font-variant-numeric: tabular-nums }
p { margin: 0 }

/* On a phone this leaves room to see the flags, above Accept. */
@media (max-width: 30rem) {
  .scene { height: clamp(12rem, 34dvh, 26rem) }
}
