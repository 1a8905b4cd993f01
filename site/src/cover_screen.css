.stats { margin-block: 2rem 2.5rem }
.asides { --gap: 2rem }

.steps {
  display: grid;
  grid-template-columns: repeat(auto-fit, minmax(14rem, 1fr));
  gap: 1rem;
  padding: 0;
}
.steps li { margin: 0; counter-increment: step }
.steps li::before {
  content: counter(step);
  color: var(--primary-text);
  font-size: 2rem;
  font-weight: 700;
  line-height: 1;
}
.steps a { margin-top: auto }
