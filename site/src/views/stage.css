.stage { position: relative; min-height: 16rem; overflow: hidden; background: var(--desk) }
.stage > svg { position: absolute; inset: 0; width: 100%; height: 100%; user-select: none }
