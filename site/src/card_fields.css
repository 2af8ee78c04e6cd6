.question { display: grid; gap: 0.4rem; min-width: 0; padding: 0; border: 0 }
.question legend { font-weight: 600 }

/* Each radio button is invisible and covers its label, which makes a large target for a thumb. */
.choices { display: grid; grid-auto-flow: column; grid-auto-columns: 1fr; gap: 0.4rem }
.choices label { position: relative; display: block; margin: 0 }
.choices input { position: absolute; inset: 0; width: 100%; height: 100%; margin: 0; opacity: 0; cursor: pointer }

.choices span {
  display: grid;
  place-items: center;
  min-height: 2.9rem;
  border: 1px solid var(--input);
  border-radius: var(--radius);
  background: var(--card);
}

.choices input:hover + span { background: var(--secondary) }
.choices input:focus-visible + span { outline: 2px solid var(--ring); outline-offset: 2px }

.choices input:checked + span {
  border-color: transparent;
  background: var(--tone, var(--foreground));
  color: var(--background);
  font-weight: 600;
}

.marks { gap: 0.25rem }
.marks span { font-family: var(--font-heading); font-size: 1.25rem }

.scale-ends { display: flex; justify-content: space-between; color: var(--muted-foreground); font-size: 0.85rem }
.scale-ends strong { color: var(--foreground) }

.own-mark b { font-family: var(--font-heading); font-size: 2.6rem; line-height: 1 }
.own-answers { display: grid; grid-template-columns: repeat(auto-fit, minmax(8.5rem, 1fr)); gap: 0.5rem }
.own-answers div { padding: 0.6rem 0.75rem; border-radius: var(--radius); background: var(--muted) }
.own-answers dt { color: var(--muted-foreground); font-size: 0.85rem; font-weight: 400 }
.own-answers dd { margin: 0; color: var(--tone); font-weight: 600 }
