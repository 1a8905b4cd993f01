.skills-grid :global(:is(th, td):nth-child(n + 3)),
.compact :global(:is(th, td):nth-child(2)) {
  padding-inline: 0.125rem;
  text-align: center;
  white-space: normal;
}
.skills-grid :global(th *) { white-space: normal; overflow-wrap: anywhere }

/* The people share any spare room, all of which the table would give to its last column. */
.skills-grid :global(th:nth-child(n + 3)), .compact :global(th:nth-child(2)) { width: auto }

.duty { display: grid; justify-items: start; gap: 0.25rem; overflow-wrap: anywhere }
.compact :global(th) { font-size: 0.75rem }
.compact .duty { padding-block: 0.5rem }

.answer {
  display: flex;
  align-items: center;
  justify-content: center;
  gap: 0.375rem;
  height: 2.25rem;
  border-radius: var(--radius);
  color: var(--muted-foreground);
}
.answer.counts {
  background: color-mix(in srgb, var(--able) 15%, transparent);
  print-color-adjust: exact;
}
