.settings {
  grid-area: settings;
  display: flex;
  flex-wrap: wrap;
  align-items: center;
  gap: 0.4rem 1.25rem;
  padding: 0.45rem 1rem;
  background: var(--panel);
  border-bottom: 1px solid var(--border);
}

label { display: flex; align-items: center; gap: 0.45rem; color: var(--faint-ink) }
label input { width: 4.4rem; color: var(--ink); font-weight: 600 }
.end { margin-inline-start: auto }

.title { flex: 1 1 10rem; max-width: 22rem; min-width: 0; font-weight: 600 }
.title:not(:hover, :focus) { border-color: transparent; background: none; box-shadow: none }
