.liking { display: flex; flex-direction: column; justify-content: space-between }
.average b { font-family: var(--font-heading); font-size: 3.2rem; line-height: 1.1 }
.comments { columns: 18rem; gap: 1rem; padding: 0; list-style: none }

.comments li {
  margin: 0 0 1rem;
  padding: 0.8rem 1rem;
  border-radius: var(--radius);
  background: var(--muted);
  font-family: var(--font-heading);
  font-size: 1.1rem;
  font-style: italic;
  break-inside: avoid;
}

.plots { display: grid; grid-template-columns: repeat(auto-fit, minmax(min(26rem, 100%), 1fr)); gap: 1rem }
