.weak-spot { --gap: 0.625rem; border-inline-start: 4px solid var(--warning) }
.weak-spot[data-tone=danger] { border-inline-start-color: var(--destructive) }

.pair {
  display: flex;
  flex-wrap: wrap;
  gap: 0.75rem 1rem;
  padding: 0.75rem 1rem;
  border-radius: var(--radius);
  background: var(--muted);
}
.pair > div { display: grid; flex: 1 1 8rem; gap: 0.375rem; align-content: start }
.pair small { color: var(--muted-foreground) }
.accept { flex: 0 0 6rem; align-self: center; text-align: end }

.under-way {
  display: flex;
  align-items: center;
  gap: 0.5rem;
  color: var(--primary-text);
  font-weight: 500;
}

@media (width < 40rem) {
  .end { flex-basis: 100% }
  .accept:not(:has(button)) { display: none }
  .accept { text-align: start }
}
