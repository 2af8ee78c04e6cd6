.cost { display: inline-flex; align-items: center; gap: 0.6rem }
.cost .number { min-width: 2.8rem; text-align: end }
.track { width: clamp(4rem, 11vw, 10rem); height: 0.6rem; border-radius: 0.3rem; background: var(--secondary) }
.bar { display: block; height: 100%; border-radius: inherit; background: var(--input) }
.counts { font-weight: 600 }
.counts .bar { background: var(--beetroot) }
