.leanings { display: grid; grid-template-columns: repeat(auto-fit, minmax(13rem, 1fr)); gap: 1.25rem 2rem; width: 100% }
.leaning h3 { font-size: 1.1rem; text-transform: capitalize }
.bar { display: flex; gap: 2px; height: 0.75rem; margin-block: 0.4rem; overflow: hidden; border-radius: 0.4rem }
.bar span { flex-grow: 1; background: var(--tone) }
.leaning p { display: flex; flex-wrap: wrap; gap: 0 0.75rem; font-size: 0.88rem }
.leaning p span { color: var(--tone) }
