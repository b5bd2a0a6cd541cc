.shoot { display: grid; grid-template-columns: minmax(0, 1fr) 30rem; height: 100% }
.picture { min-height: 13rem }

.call {
  display: flex;
  flex-direction: column;
  gap: 0.8rem;
  padding: 1.5rem;
  outline: none;
  overflow-y: auto;
  background: var(--panel);
  border-left: 1px solid var(--border);
  font-variant-numeric: tabular-nums;
}

.figures { display: grid; flex: 1; align-content: start; gap: 1.5rem }
h2, p, dl, dd { margin: 0 }
h2 { font: 700 3.4rem/1.1 var(--font-heading) }
small { color: var(--faint-ink); font: 400 1.3rem var(--font-sans); letter-spacing: 0 }
dl { display: grid; grid-template-columns: 1fr 1fr; gap: 1rem; min-height: 7.5rem; font-size: 1.25rem }
dt { color: var(--faint-ink); font-weight: 400 }
.large { font-size: 3.6rem; font-weight: 700; line-height: 1.1 }
.take { color: var(--ones); font-size: 2.4rem; font-weight: 700; line-height: 1.1 }
.take.held { color: var(--twos) }
.done { flex: none; height: 4rem; font-size: 1.4rem }
progress { flex: none; width: 100% }

@media (max-width: 60rem) {
  .shoot { grid-template-columns: minmax(0, 1fr) }
  .picture { height: 34dvh }
  .call { padding: 1rem; border: 0 }
  .figures { gap: 0.8rem }
  h2 { font-size: 2.6rem }
  .take { font-size: 2rem }
}

@media print {
  .shoot { display: none }
}
