.stage { position: relative; min-height: 15rem; overflow: hidden; background: var(--desk) }

#stage {
  position: absolute;
  inset: 0;
  width: 100%;
  height: 100%;
  touch-action: none;
  user-select: none;
}

.catch { fill: none; stroke: transparent; stroke-width: 18; stroke-linecap: round; cursor: grab }
.catch.selected { stroke: var(--highlight) }
.catch:hover { stroke: var(--strong-highlight) }
.ring { fill: none; stroke: var(--ink); stroke-opacity: 0.35; stroke-width: 1.5 }
.selected .ring { stroke: var(--grip); stroke-opacity: 1; stroke-width: 2.5 }
.behind { pointer-events: none }

.legend-box {
  position: absolute;
  inset: 0.6rem auto auto 2.4rem;
  padding: 0.15rem 0.6rem 0.15rem 0.3rem;
  border-radius: var(--radius);
  background: color-mix(in srgb, var(--paper) 88%, transparent);
  color: var(--faint-ink);
  font-size: 0.85rem;
  pointer-events: none;
}

.zoom { position: absolute; inset: 0.6rem 0.6rem auto auto; display: grid; gap: 0.25rem }

.invitation {
  position: absolute;
  inset: auto 0.6rem 1.8rem auto;
  margin: 0;
  padding: 0.25rem 0.8rem;
  border-radius: 1rem;
  background: var(--grip);
  color: var(--panel);
  font-weight: 600;
  pointer-events: none;
}
