.verdict {
  display: grid; gap: 0.5rem; justify-items: start;
  padding: 1.1rem 1.25rem; border-radius: var(--radius);
  background: var(--secondary); overflow-wrap: anywhere;
}
.verdict h2 { display: flex; align-items: center; gap: 0.5rem }
.safe { background: var(--success-soft) }
.safe h2 { color: var(--success) }
.unsafe { background: var(--destructive-soft) }
.unsafe h2 { color: var(--destructive) }

.caution {
  display: flex; gap: 0.5rem; padding: 0.6rem 0.8rem; border-radius: var(--radius);
  background: var(--warning-soft); overflow-wrap: anywhere;
}
.caution :global(svg) { flex: none; margin-top: 0.2em; color: var(--warning) }
