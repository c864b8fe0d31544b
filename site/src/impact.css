.impact { display: grid; gap: 0.7rem; padding: 1rem; border-radius: var(--radius); background: var(--warning-soft) }
ul { display: grid; gap: 0.6rem; margin: 0; padding: 0; list-style: none }
li { display: grid; margin: 0 }
