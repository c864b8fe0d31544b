.too-early, .the-reveal, .afterward { display: grid; gap: 0.4rem; padding-inline: 1.25rem }
.the-reveal { padding-block: 1rem 0.6rem; border-radius: var(--radius); background: var(--secondary) }
.the-reveal h2 { display: flex; align-items: center; gap: 0.5rem }
