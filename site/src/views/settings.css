.settings {
  grid-area: settings;
  display: flex;
  flex-wrap: wrap;
  align-items: center;
  gap: 0.4rem 1.25rem;
  padding: 0.45rem 1rem;
  background: var(--panel);
  border-bottom: 1px solid var(--border);
}

label { display: flex; align-items: center; gap: 0.45rem; color: var(--faint-ink) }
label input { width: 4.4rem; color: var(--ink); font-weight: 600 }
label select { flex: none; width: auto; color: var(--ink); font-weight: 600 }
.end { margin-inline-start: auto }

.title { flex: 1 1 10rem; max-width: 22rem; min-width: 0; font-weight: 600 }
.title:not(:hover, :focus) { border-color: transparent; background: none; box-shadow: none }

@media (60rem < width <= 88rem) {
  .settings { column-gap: 0.5rem; padding-inline: 0.6rem; font-size: 0.76rem }
  label { gap: 0.3rem; font-size: inherit }
  label input { width: 3.1rem; padding-inline: 0.35rem; font-size: 0.85rem }
  label select { padding-inline-start: 0.35rem; font-size: 0.85rem }
}

@media (max-width: 60rem) {
  .settings { border-top: 1px solid var(--border) }
  .title { flex-basis: 6rem }
}

@media (max-width: 30rem) {
  .settings { display: grid; grid-template-columns: 1fr 1fr }
  label { justify-content: space-between }
  .end { grid-area: 3 / 1; margin: 0; justify-self: start }
}
