.names ul { display: flex; flex-wrap: wrap; gap: 0.35rem; margin-top: 0.3rem; padding: 0; list-style: none }
.names li { margin: 0; padding: 0.15rem 0.65rem; border-radius: 1rem; font-size: 0.9rem; overflow-wrap: anywhere }
.handed-in li { background: var(--success-soft); color: var(--success) }
.waited-for li { border: 1px dashed var(--input); color: var(--muted-foreground) }

/* On a phone, a cook mostly comes to see who has tasted, so that goes above their own card. */
@media (max-width: 50rem) { aside { order: -1 } }
