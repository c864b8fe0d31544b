.post-chip {
  display: grid; gap: 0.15rem; padding: 0.3rem 0.45rem; border-radius: 6px;
  background: var(--channel-soft); color: var(--foreground);
  font-size: 0.8rem; line-height: 1.25; text-decoration: none;
}
.post-chip:hover { box-shadow: 0 0 0 1.5px var(--channel) }
.time { font-size: 0.9em; font-variant-numeric: tabular-nums }
.name {
  display: -webkit-box; -webkit-box-orient: vertical; -webkit-line-clamp: 2; overflow: hidden;
  font-weight: 600; overflow-wrap: anywhere;
}
.name :global(svg) { display: inline; margin-inline-end: 0.25rem; vertical-align: -0.2em }
.facts { display: flex; align-items: center; gap: 0.2rem; color: var(--channel); font-size: 0.7rem }
.facts :global(svg) { flex: none; width: 0.8rem; height: 0.8rem }
.state { flex: 1 }

.reveals { background: var(--channel); color: var(--background) }
.reveals .facts { color: inherit }

/* Trouble gets a band along the bottom, so that the channel's color still shows. */
:is(.spoiler, .overdue, .recheck) .facts {
  margin: 0.1rem -0.45rem -0.3rem; padding: 0.2rem 0.45rem; border-radius: 0 0 6px 6px; font-weight: 600;
}
.spoiler { box-shadow: 0 0 0 1.5px var(--destructive) }
.spoiler .facts { background: var(--destructive); color: var(--background) }
:is(.overdue, .recheck) { box-shadow: 0 0 0 1.5px var(--warning-mark) }
:is(.overdue, .recheck) .facts { background: var(--warning-soft); color: var(--warning) }

@media (width < 48rem) {
  .post-chip { font-size: 0.95rem }
  .facts { font-size: 0.8rem }
}
