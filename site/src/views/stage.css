.stage { display: grid; grid-template: auto 1fr / minmax(0, 1fr); min-height: 15rem }
.drawing { position: relative; overflow: hidden; background: var(--desk) }

#stage {
  position: absolute;
  inset: 0;
  width: 100%;
  height: 100%;
  touch-action: none;
  user-select: none;
  outline-offset: -2px;
}

.catch { fill: none; stroke: transparent; stroke-width: 18; stroke-linecap: round; cursor: grab }
.catch.selected { stroke: var(--highlight) }
.catch:hover { stroke: var(--strong-highlight) }
.ring { fill: none; stroke: var(--ink); stroke-opacity: 0.35; stroke-width: 1.5 }
.selected .ring { stroke: var(--grip); stroke-opacity: 1; stroke-width: 2.5 }
.behind { pointer-events: none }

.captions {
  display: flex;
  align-items: center;
  justify-content: space-between;
  gap: 0.2rem;
  padding: 0.2rem 0.6rem;
  background: var(--paper);
  border-bottom: 1px solid var(--bold-rule);
  font-size: 0.85rem;
}

.invitation {
  flex: none;
  margin: 0;
  padding: 0.15rem 0.8rem;
  border-radius: 1rem;
  background: var(--grip);
  color: var(--panel);
  font-weight: 600;
}

.invitation.spent { visibility: hidden }
.legend-box { color: var(--faint-ink) }

.zoom { position: absolute; inset: 0.6rem 0.6rem auto auto; display: grid; gap: 0.25rem }

@media (max-width: 30rem) {
  .captions { font-size: 0.75rem }
}
