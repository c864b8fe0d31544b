.calendar { gap: 1rem }
header { align-items: center }
h1 { flex: 1 }
.months { --gap: 0 }
.tools { flex: 1 0 100%; flex-wrap: nowrap }
select { flex: 1; width: 0; text-overflow: ellipsis }
.swatch.channel { width: 0.9rem; border: 0; background: var(--channel) }
.first-steps, .spoiler-alert { max-width: none; margin-bottom: 0.75rem; padding: 0.7rem 1rem; border-radius: var(--radius) }
.first-steps { background: var(--selected) }
.spoiler-alert { background: var(--destructive-soft); color: var(--destructive) }
.spoiler-alert a { color: inherit; text-decoration: underline }

@media (width >= 48rem) {
  h1 { flex: 0 0 auto; min-width: 15rem; margin: 0 }
  .tools { flex: 0 0 auto; margin-inline-start: auto }
  select { flex: none; width: 15rem }
}
