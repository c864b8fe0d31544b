article { display: flex; flex-wrap: wrap; align-items: start; gap: 0.5rem 0.75rem; padding-block: 0.75rem }
article + article { border-top: 1px solid var(--border) }
article > :global(button) { margin-inline-start: 2.75rem }
.about { display: grid; overflow-wrap: anywhere; flex: 1 1 16rem; gap: 0.2rem; justify-items: start }
.spoilers { border-color: var(--destructive) }
.spoilers h2 { color: var(--destructive) }
