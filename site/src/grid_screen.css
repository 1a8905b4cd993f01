.legend { gap: 0.5rem 1.5rem }
.legend > span { display: inline-flex; align-items: center; gap: 0.5rem }

.skills-grid :global(:is(th, td):nth-child(n + 3)) {
  padding-inline: 0.125rem;
  text-align: center;
  white-space: normal;
}
.skills-grid :global(th *) { white-space: normal }

.answer {
  display: flex;
  align-items: center;
  justify-content: center;
  gap: 0.375rem;
  height: 2.25rem;
  border-radius: var(--radius);
  color: var(--muted-foreground);
}
.answer.counts {
  background: color-mix(in srgb, var(--able) 15%, transparent);
  print-color-adjust: exact;
}

@media screen {
  .skills-grid { max-height: max(20rem, calc(100dvh - 12rem)) }
}
