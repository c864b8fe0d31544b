.chips { display: grid; gap: 0.3rem; grid-template-columns: minmax(0, 1fr); align-content: start }
.day-number { display: grid; place-items: center; width: 1.6rem; height: 1.6rem; border-radius: 50%; font-weight: 600 }
.past .day-number, .outside .day-number { color: var(--muted-foreground); font-weight: 400 }
[aria-current] .day-number { background: var(--foreground); color: var(--background) }
.weekday, .day-name { color: var(--muted-foreground); font-size: 0.75rem; letter-spacing: 0.05em; text-transform: uppercase }

.movable { cursor: grab; user-select: none; -webkit-touch-callout: none }
.lifted { opacity: 0.35 }
/* Letting go over the post that was pressed would otherwise be a click on it. */
.given-up { pointer-events: none }
.target { box-shadow: inset 0 0 0 2px var(--ring) }
.in-hand { position: fixed; z-index: 10; width: 9.5rem; translate: -50% -50%; rotate: -2deg; pointer-events: none; filter: drop-shadow(0 4px 8px #0004) }

.tray { display: flex; flex-wrap: wrap; align-items: center; gap: 0.5rem 0.75rem }
.tray :global(a) { width: 13rem }

/* A phone gets a list of the days that have posts. */
@media (width < 48rem) {
  .weekday, .add, .day.outside, .day:not([aria-current], :has(.chips > *)) { display: none }
  .day { display: grid; grid-template-columns: 3rem minmax(0, 1fr); padding-block: 0.5rem; border-top: 1px solid var(--border) }
  .day-top { display: grid; justify-items: center; align-content: start; width: 2.2rem }
}

@media (width >= 48rem) {
  .month {
    display: grid; grid-template-columns: repeat(7, minmax(0, 1fr)); gap: 1px; overflow: hidden;
    border: 1px solid var(--border); border-radius: var(--radius); background: var(--border);
  }
  .weekday { padding: 0.4rem 0.7rem; background: var(--muted) }
  .day { min-height: 6.25rem; padding: 0.3rem 0.35rem 0.45rem; background-color: var(--card) }
  .day.past, .day.outside { background-color: var(--muted) }
  .day-top { display: flex; justify-content: space-between; margin-bottom: 0.15rem }
  .day-name { display: none }
  .add { display: grid; place-items: center; width: 1.6rem; border-radius: 50%; color: var(--muted-foreground); opacity: 0 }
  .day:hover .add, .add:focus-visible { opacity: 1 }
  .add:hover { background: var(--accent) }
}
