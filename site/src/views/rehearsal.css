.rehearsal { display: grid; align-content: start; gap: 0.5rem }
.picture { height: clamp(12rem, 45dvh, 26rem); border-radius: var(--radius) }
.taken { --ink: var(--faint-ink); --ones: var(--faint-ink); --twos: var(--faint-ink); opacity: 0.75 }
.taken :global(.arc) { stroke-dasharray: 3 3 }
.new :global(.arc) { stroke: var(--grip); stroke-width: 1.5 }
.play { min-width: 5.8rem }
.now { font-variant-numeric: tabular-nums }
p { margin: 0 }

/* On a phone this leaves room to see the flags, above Accept. */
@media (max-width: 30rem) {
  .picture { height: clamp(12rem, 34dvh, 26rem) }
}
