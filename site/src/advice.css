.advice { padding: clamp(1.1rem, 3vw, 2rem) }
.advice h2 { font-size: clamp(1.8rem, 4vw, 2.6rem); line-height: 1.1 }

.has-suggestion {
  border-color: transparent;
  background: var(--beetroot-soft);
}

.has-suggestion h2 { color: var(--beetroot) }
.reason { max-width: 42rem; font-size: 1.1rem }
.tip { display: flex; gap: 0.5rem; max-width: 42rem; color: var(--muted-foreground) }
.tip :global(svg) { flex: none; margin-top: 0.2em }
.luck { display: grid; justify-items: start; gap: 0.15rem; max-width: 42rem }
.luck :global(.sureness) { font-weight: 600 }
.runners-up ol { margin-top: 0.25rem }
.runners-up li + li { margin-top: 0.75rem }
.runners-up li p { margin: 0 }
.runners-up .luck { color: var(--muted-foreground); font-size: 0.9rem }
.alert { padding-block: 0.5rem; border-inline-start: 4px solid var(--warning-mark); background: var(--card) }
