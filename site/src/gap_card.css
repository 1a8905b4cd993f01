.gap {
  --gap: 0.625rem;
  margin-bottom: 1rem;
  border-inline-start: 4px solid var(--destructive);
  overflow-wrap: anywhere;
}

.under-way { --gap: 0.5rem; color: var(--primary-text); font-weight: 500 }

.plan {
  display: flex;
  flex-wrap: wrap;
  gap: 0.75rem 1rem;
  padding: 0.75rem 1rem;
  border-radius: var(--radius);
  background: var(--muted);
}
.plan > div { display: grid; flex: 1 1 8rem; gap: 0.375rem; align-content: start }
.plan > button { align-self: center }

@media (width < 40rem) {
  .end { flex-basis: 100% }
}
