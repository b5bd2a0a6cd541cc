.timeline { overflow: auto hidden; margin: 0.4rem -0.6rem 0; font-size: 11px; user-select: none }
svg { display: block; max-width: none }
text { text-anchor: middle }

.bars { cursor: col-resize; touch-action: pan-x pan-y; outline-offset: -2px }
.stretch { fill: var(--highlight) }
.mark { fill: var(--ones) }
.mark.held { fill: var(--twos) }
.mark.flagged { fill: var(--flag) }
.mark text { fill: var(--panel); font-size: 10px; font-weight: 600 }
.jump { opacity: 0.45 }
.limit { stroke: var(--ink); stroke-dasharray: 5 4; opacity: 0.6 }
.playhead { stroke: var(--grip); stroke-width: 2 }

.limit-label {
  fill: var(--faint-ink);
  text-anchor: start;
  paint-order: stroke;
  stroke: var(--panel);
  stroke-width: 3;
}

.keys { touch-action: none }
.tick { stroke: var(--faint-ink) }
.frame-number { fill: var(--faint-ink) }
.slider { fill: var(--ink); font-weight: 700; cursor: ew-resize }
.slider.selected { fill: var(--grip) }
.letter { fill: var(--panel) }
