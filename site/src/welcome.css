.welcome { display: grid; grid-template-columns: repeat(auto-fit, minmax(16rem, 1fr)); gap: 2rem 3rem; align-items: center }
.welcome p { margin: 0 }
.question { color: var(--primary-text); font-size: 2rem; font-weight: 700; line-height: 1.15; letter-spacing: -0.02em }
.levels { display: grid; grid-template-columns: 1fr 1fr; gap: 0.5rem }
