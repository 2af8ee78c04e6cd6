@import "stet/look";

/* The build works out the page's colors from this one, which is the green of dill. */
@palette { color: #3f6b2f; gray: warm }

:root {
  --font-heading: "Iowan Old Style", "Palatino Linotype", Palatino, Georgia, "Liberation Serif", serif;
  --font-size: 16px;
  --radius: 0.6rem;

  /* Beetroot is kept for what costs a batch marks. */
  --beetroot: light-dark(#8f1d4c, #f59cc0);
  --beetroot-soft: light-dark(#fbeef2, #341a25);
}

h2, h3 { font-family: var(--font-heading) }
h2 { font-size: 1.35rem }

.sign-in { width: 100%; max-width: 24rem; margin-inline: auto }
.signed-out { visibility: hidden }
.sign-in-again { width: 26rem; border: 0; background: none; box-shadow: none }
.sign-in-again[open] { display: grid; gap: 1rem }
.sign-in-again > .row { order: -1 }
.sign-in-again::backdrop { background: var(--background) }

.tiles {
  display: grid;
  grid-template-columns: repeat(auto-fill, minmax(min(19rem, 100%), 1fr));
  gap: 1rem;
  padding: 0;
  list-style: none;
}

.person { display: inline-flex; align-items: center; gap: 0.6rem }
.row-actions { display: flex; justify-content: end; align-items: center; gap: 0.25rem }

/* A tile's title is a link that covers the whole tile. */
.tile { position: relative; display: flex; flex-direction: column; gap: 1rem }
.tile > .row:last-child { margin-top: auto }
.tile .labeled { flex: 1 }
.tile:hover { border-color: var(--primary) }
.tile :is(h2, h3) { font-size: 1.2rem }
.tile :is(h2, h3) a { color: inherit; text-decoration: none }
.tile :is(h2, h3) a::after { content: ""; position: absolute; inset: 0 }

.titled { display: flex; align-items: center; gap: 0.9rem; min-width: 0 }
header > .titled { flex: 1 1 20rem }
.titled p { margin-block: 0.15rem 0 }
.titled > * { min-width: 0; overflow-wrap: anywhere }
.flow > .alert { max-width: none }
.slim { max-width: 36rem }
.written { white-space: pre-line; overflow-wrap: anywhere }

/* Each answer has one color everywhere. */
.too_little { --tone: light-dark(#2b6cab, #86b8ea) }
.just_right { --tone: light-dark(#477636, #9bc985) }
.too_much { --tone: light-dark(#b4531a, #f0a473) }

/* A main column with a narrower one beside it, which goes below on a phone. */
.beside { display: flex; flex-wrap: wrap; align-items: start; gap: 1.25rem }
.beside > * { flex: 3 1 28rem; min-width: 0 }
.beside > aside { flex: 1 1 18rem }
.tasting-card { max-width: 44rem; border-top: 4px solid var(--primary) }
.tasting-card div:not(.row) > button + button { margin-inline-start: 0.5rem } /* for a card that was begun in another tab */
.beside.level { align-items: stretch }

.eyebrow { color: var(--muted-foreground); font-size: 0.78rem; font-weight: 600; letter-spacing: 0.08em; text-transform: uppercase }
.badge.suggested { background: var(--beetroot-soft); color: var(--beetroot) }
.labeled { display: inline-flex; flex-wrap: wrap; align-items: center; gap: 0.25rem 0.6rem }
.score { color: var(--muted-foreground); font-size: 0.85rem }
.score b { color: var(--foreground); font-family: var(--font-heading); font-size: 1.5rem }

.colophon { padding-top: 1rem; font-size: 0.9rem }
main .brand { display: inline-flex; align-items: center; gap: 0.5rem; font-family: var(--font-heading); font-size: 1.15rem; font-weight: 700; text-decoration: none }

/* A closed batch's printout gets pinned up in the kitchen, so it has nothing of whoever printed it. */
@media print {
  main .personal, .shell > header:has(~ main > .closed-batch) .personal { display: none }
}
