.weak-spot { --gap: 0.625rem; border-inline-start: 4px solid var(--warning) }
.weak-spot[data-tone=danger] { border-inline-start-color: var(--destructive) }

/* The button's place is kept even if there's none, so that every card's columns line up. */
.accept { flex: 0 0 6rem; align-self: center; text-align: end }

@media (width < 40rem) {
  .accept:not(:has(:global(button))) { display: none }
  .accept { text-align: start }
}
