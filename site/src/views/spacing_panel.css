svg { justify-self: center; max-width: none; font-size: 11px; touch-action: none; user-select: none }
.span { white-space: nowrap; font-variant-numeric: tabular-nums }
.sheet { fill: var(--paper); stroke: var(--bold-rule) }
.axis { fill: var(--faint-ink); text-anchor: middle }
.rail { stroke: var(--ink) }
.ease { fill: none; stroke: var(--ink); stroke-width: 1.3 }

.rung { color: var(--ones); fill: currentColor }
.rung.held { color: var(--twos) }
.rung.key { color: var(--ink); font-weight: 700 }
.rung.flagged { color: var(--flag) }
.thread { stroke: currentColor; opacity: 0.2 }
.crossbar { stroke: currentColor; stroke-width: 1.6 }

.presets { display: flex; width: 100% }
.presets button { flex: 1 1 auto; padding-inline: 0.3rem }
