.gap {
  --gap: 0.625rem;
  margin-bottom: 1rem;
  border-inline-start: 4px solid var(--destructive);
  overflow-wrap: anywhere;
}

@media (width < 40rem) {
  .try-it { flex-basis: 100% }
}
