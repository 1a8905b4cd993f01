.absences { --gap: 0.75rem }
[role=group] { --gap: 0.5rem }

.teammate {
  max-width: 100%;
  height: auto;
  padding-block: 0.25rem;
  padding-inline: 0.25rem 0.75rem;
  border-radius: 2rem;
}
.teammate[aria-pressed=true] {
  border: 1px dashed var(--destructive);
  background: none;
  color: var(--muted-foreground);
}
.teammate[aria-pressed=true] > span:last-child { text-decoration: line-through }
.teammate[aria-pressed=true] :global(.avatar) { filter: grayscale(1); opacity: 0.6 }

.effects { display: grid; gap: 0.25rem; padding-top: 0.75rem; border-top: 1px solid var(--border) }
.effects span { font-weight: 600 }
