@import "stet/look";

/* Ink on warm paper. Color is kept for the three channels, and for what needs attention. */
@palette { color: #4338ca; gray: warm; buttons: ink }

:root { --font-heading: "Iowan Old Style", Charter, Georgia, "Liberation Serif", serif }

h1 { font-size: 2rem; overflow-wrap: anywhere }
h2 { font-family: var(--font-heading); font-size: 1.35rem; overflow-wrap: anywhere }
main :is(h2, p) { margin: 0 }
main hgroup > p { margin-top: 0.35rem }
.brand { font-family: var(--font-heading); font-size: 1.2rem; font-weight: 700 }
.badge.count { border-radius: 1rem; background: var(--destructive); color: var(--background); font-weight: 700 }

.lobby { max-width: 30rem; padding-top: 10vh }
.lobby .brand { display: flex; align-items: center; gap: 0.5rem; color: inherit; text-decoration: none }

.signed-out { visibility: hidden }
.sign-in-again { width: 28rem; border: 0; background: none; box-shadow: none }
.sign-in-again[open] { display: grid; gap: 1rem }
.sign-in-again > .row { order: -1 }
.sign-in-again::backdrop { background: var(--background) }

.with-aside { display: grid; gap: 2.5rem; grid-template-columns: minmax(0, 1fr); align-items: start }
@media (width >= 60rem) { .with-aside { grid-template-columns: minmax(0, 1fr) 22rem } }
form.full-width { max-width: none }
.stack.tight { gap: 0.4rem }
.stack.roomy { gap: 1.75rem }
.two-lines { display: grid; padding-block: 0.3rem }
.sticky { position: sticky; top: 5rem }

.newsletter { --channel: light-dark(#7e3fb5, #cfa6f5); --channel-soft: light-dark(#f4ecfb, #33244a) }
.website { --channel: light-dark(#1d5bbf, #94bdfb); --channel-soft: light-dark(#e8f0fd, #1c2c4a) }
.social { --channel: light-dark(#0a6e7c, #6fd0dc); --channel-soft: light-dark(#e0f4f6, #14353b) }
.channel-mark {
  display: inline-grid; place-items: center; flex: none; width: 2rem; height: 2rem;
  border-radius: var(--radius); background: var(--channel-soft); color: var(--channel);
}

.post-row { align-items: center }

a.title { color: inherit; font-weight: 600; text-decoration: none; overflow-wrap: anywhere }
a.title:hover { text-decoration: underline }
.notes { max-width: 65ch; white-space: pre-wrap; overflow-wrap: anywhere }

/* The days on which some news is still a secret. */
.under-wraps {
  --stripe: color-mix(in oklab, var(--warning-mark) 20%, transparent);
  background-image: repeating-linear-gradient(135deg, var(--stripe) 0 2px, transparent 2px 8px);
}

.key { display: flex; max-width: none; margin-top: 0.75rem; flex-wrap: wrap; gap: 0.3rem 1.1rem; color: var(--muted-foreground); font-size: 0.8rem }
.key > span:not(.wide-only) { display: inline-flex; align-items: center; gap: 0.35rem }
.swatch { width: 1.4rem; height: 0.9rem; border: 1px solid var(--border); border-radius: 3px }
