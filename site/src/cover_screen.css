.stats { margin-top: 2rem }
.report { display: grid; grid-template-columns: minmax(0, 1fr); gap: 2.5rem; align-items: start }
.report > section { display: grid; grid-template-columns: minmax(0, 1fr); gap: 0.75rem }

@media (width >= 70rem) {
  .report { grid-template-columns: minmax(0, 1fr) 18rem }
}

.asides { --gap: 2rem }

.steps { display: grid; grid-template-columns: repeat(auto-fit, minmax(14rem, 1fr)); gap: 1rem; padding: 0 }
.steps li { margin: 0; counter-increment: step }
.steps li::before { content: counter(step); color: var(--primary-text); font-size: 2rem; font-weight: 700; line-height: 1 }
.steps a { margin-top: auto }
