.steps { display: grid; grid-template-columns: repeat(auto-fit, minmax(16rem, 1fr)); gap: 1rem; padding: 0; list-style: none; counter-reset: step }
.steps li { margin: 0; counter-increment: step }
.steps h2 { margin-bottom: 0.4rem }
.steps h2::before { content: counter(step) ". "; color: var(--primary-text) }
