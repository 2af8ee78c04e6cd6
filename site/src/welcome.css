.doorway {
  display: grid;
  grid-template-columns: repeat(auto-fit, minmax(min(20rem, 100%), 1fr));
  align-content: center;
  align-items: center;
  gap: 2rem 3rem;
  max-width: 62rem;
  min-height: 100dvh;
  margin-inline: auto;
  padding: 1.5rem;
}

.pitch { display: grid; justify-items: start; gap: 1rem }
.pitch p { margin: 0 }
.dishes { display: flex; gap: 0.75rem }
.dishes :global(svg) { width: clamp(3.5rem, 9vw, 6rem); height: auto }
.name { font-family: var(--font-heading); font-size: clamp(2.4rem, 6vw, 3.9rem); font-weight: 700; letter-spacing: -0.02em; line-height: 1 }
.name em { color: var(--beetroot) }
.lead { color: var(--muted-foreground); font-size: 1.2rem }
