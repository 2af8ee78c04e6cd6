.standing { display: flex; flex-direction: column; justify-content: space-around; gap: 1.5rem }
.standing h2 { margin-block: 0.2rem; font-size: 1.7rem }
.costly { color: var(--beetroot) }
