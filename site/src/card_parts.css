.under-way {
  display: flex;
  align-items: center;
  gap: 0.5rem;
  color: var(--primary-text);
  font-weight: 500;
}

.suggestion {
  display: flex;
  flex-wrap: wrap;
  gap: 0.75rem 1rem;
  padding: 0.75rem 1rem;
  border-radius: var(--radius);
  background: var(--muted);
}
.part { display: grid; flex: 1 1 8rem; gap: 0.375rem; align-content: start }
.suggestion > button { align-self: center }

@media (width < 40rem) {
  .end { flex-basis: 100% }
}
