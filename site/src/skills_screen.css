.progress { width: 11rem }
.skill { display: grid; grid-template-columns: 1fr auto 9rem; gap: 0.75rem 1.5rem; padding-block: 1rem }
.skill .badge { margin-inline-start: 0.5rem }

@media (width < 70rem) {
  .skill { grid-template-columns: minmax(0, 1fr) }
  .segmented button { flex: 1 }
}

@media (width < 30rem) {
  .segmented button { flex-direction: column; gap: 0.25rem; height: auto; padding: 0.5rem 0.25rem }
}
