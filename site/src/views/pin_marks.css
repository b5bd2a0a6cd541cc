.pins { pointer-events: none }
.pin, .sample { color: var(--ones) }
.held { color: var(--twos) }
.key { color: var(--ink) }
.flagged { color: var(--flag) }

.symbol { fill: none; stroke: currentColor; stroke-width: 1.1 }
.dot { fill: currentColor; stroke: none }
.triangle { fill: currentColor; fill-opacity: 0.12; stroke-linejoin: round }
.square { stroke: var(--flag) }
.leader { stroke: currentColor; opacity: 0.6 }

text {
  fill: currentColor;
  text-anchor: middle;
  dominant-baseline: central;
  paint-order: stroke;
  stroke: var(--paper);
  stroke-width: 0.25em;
  stroke-linejoin: round;
}

.key text, .flagged text { font-weight: 700 }

.legend { display: flex; flex-wrap: wrap; gap: 0 0.9em; margin: 0; padding: 0; list-style: none }
.legend li { display: flex; align-items: center; gap: 0.15em; margin: 0 }
.legend svg { width: 1.5em; height: 1.5em }
.caption { fill: var(--ink); font-size: 11px; text-anchor: start }
