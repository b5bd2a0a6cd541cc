.stage { position: relative; min-height: 16rem; overflow: hidden; background: var(--desk) }
.stage > svg { position: absolute; inset: 0; width: 100%; height: 100%; user-select: none }

.legend-box {
  position: absolute;
  inset: 0.6rem auto auto 2.4rem;
  padding: 0.15rem 0.6rem 0.15rem 0.3rem;
  border-radius: var(--radius);
  background: color-mix(in srgb, var(--paper) 88%, transparent);
  color: var(--faint-ink);
  font-size: 0.85rem;
  pointer-events: none;
}
