/* In a table, these have to wrap, and to lie above the link that covers their row. */
:global(td) .made-again { max-width: 26rem; margin-block: 0.25rem; color: var(--muted-foreground); font-size: 0.9rem; white-space: normal }
.made-again a { position: relative; text-decoration: underline }

/* A digit alone is a small target. */
.made-again a::after { content: ""; position: absolute; inset: -0.3rem }
