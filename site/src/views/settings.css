.settings {
  grid-area: settings;
  display: flex;
  flex-wrap: wrap;
  align-items: center;
  gap: 0.4rem 1.25rem;
  padding: 0.45rem 1rem;
  background: var(--panel);
  border-bottom: 1px solid var(--border);
}

label { display: flex; align-items: center; gap: 0.45rem; color: var(--faint-ink) }
label input { width: 4.4rem; color: var(--ink); font-weight: 600 }
.end { margin-inline-start: auto }

.title { flex: 1 1 10rem; max-width: 22rem; min-width: 0; font-weight: 600 }
.title:not(:hover, :focus) { border-color: transparent; background: none; box-shadow: none }

@media (max-width: 72rem) {
  .settings { column-gap: 0.7rem; font-size: 0.9rem }
  label { gap: 0.3rem; font-size: inherit }
  label input { width: 3.7rem; padding-inline: 0.45rem }
}

@media (max-width: 60rem) {
  .settings { border-top: 1px solid var(--border) }
  .title { flex-basis: 6rem }
}

@media (max-width: 30rem) {
  .settings { display: grid; grid-template-columns: 1fr 1fr }
  label { justify-content: space-between }
  .end { margin: 0; justify-self: start }
}
