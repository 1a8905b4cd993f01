@import "stet/look";

/* The brand is blue, so that red, amber and green are free to say how well a duty is covered. */
@palette { color: #3554a5 }

:root { --able: light-dark(#1b7f56, #56c596) }

a.title { color: inherit; font-weight: 600; text-decoration: none }
a.title:hover { text-decoration: underline }
.card p { margin-block: 0 }
.list small { white-space: normal }
.description { white-space: pre-line }
.field-pair { display: grid; grid-template-columns: 1fr 1fr; gap: 1rem; align-items: start }
.signed-in, .signed-in a { flex-wrap: nowrap }
.account { align-items: center }
.account .sender { margin-inline-start: 2.5rem }
.account-forms { max-width: 28rem }
.with-aside {
  display: grid;
  grid-template-columns: minmax(0, 1fr);
  gap: 2.5rem;
  align-items: start;
}

@media (width >= 48rem) {
  td.wrap { padding-block: 0.5rem }
}

@media (width >= 70rem) {
  .with-aside { grid-template-columns: minmax(0, 1fr) 18rem }
}

.entrance .brand {
  display: flex;
  align-items: center;
  gap: 0.5rem;
  margin-bottom: 1rem;
  color: inherit;
  font-size: 1.125rem;
  font-weight: 700;
  text-decoration: none;
}
.sign-in { width: 100%; max-width: 24rem; margin-inline: auto }
.signed-out { visibility: hidden }
.sign-in-again { width: 26rem; border: 0; background: none; box-shadow: none }
.sign-in-again[open] { display: grid; gap: 1rem }
.sign-in-again > .row { order: -1 }
.sign-in-again::backdrop { background: var(--background) }
