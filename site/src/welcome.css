.welcome {
  display: grid;
  grid-template-columns: repeat(auto-fit, minmax(16rem, 1fr));
  gap: 2rem 3rem;
  align-items: center;
  align-content: center;
  max-width: 58rem;
  min-height: 90dvh;
  margin-inline: auto;
  padding: 2rem 1.25rem;
}
.welcome p { margin: 0 }
.question {
  color: var(--primary-text);
  font-size: clamp(1.75rem, 4vw, 2.5rem);
  font-weight: 700;
  line-height: 1.15;
  letter-spacing: -0.02em;
}
.levels { display: grid; grid-template-columns: 1fr 1fr; gap: 0.5rem }
