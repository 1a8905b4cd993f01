.progress { width: 11rem }
.own-training p { margin: 0 }
.skill {
  display: grid;
  grid-template-columns: 1fr auto 9rem;
  gap: 0.75rem 1.5rem;
  align-items: center;
  padding-block: 1rem;
}
.skill .badge { margin-inline-start: 0.5rem }
.segmented [aria-pressed=true] { box-shadow: 0 0 0 1.5px var(--primary) }
.segmented [aria-pressed=false] :global(.level-mark) { filter: grayscale(1); opacity: 0.35 }

@media (width < 70rem) {
  .skill { grid-template-columns: minmax(0, 1fr) }
  .segmented button { flex: 1 }
}

@media (width < 30rem) {
  .segmented button { flex-direction: column; gap: 0.25rem; height: auto; padding: 0.5rem 0.25rem }
}
