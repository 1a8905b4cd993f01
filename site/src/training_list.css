.training {
  display: grid;
  grid-template-columns: 1fr 1fr 10rem auto;
  gap: 0.5rem 1rem;
  align-items: center;
  justify-items: start;
}
.pair-form { display: flex; flex-flow: row wrap; gap: 0.75rem; max-width: none; margin-top: 1rem }
.pair-form > div { flex: 1 1 9rem; max-width: 14rem }
.pair-form > button { align-self: end }

@media (width < 60rem) {
  .training { grid-template-columns: 1fr 1fr }
}
