.scale { display: grid; grid-auto-flow: column; grid-auto-columns: 1fr; padding-bottom: 0.4rem }
.scale span { color: var(--muted-foreground); font-size: 0.8rem }

/* The background has a line at the start of each week. */
.track {
  position: relative; isolation: isolate; height: 5.25rem; border-radius: var(--radius);
  background: linear-gradient(90deg, var(--border) 1px, transparent 0) 0 0 / 20% 100%;
  box-shadow: inset 0 0 0 1px var(--border);
}
.track .under-wraps { height: 100%; border-radius: var(--radius) 0 0 var(--radius) }

.marker {
  position: absolute; translate: -50% -50%; display: grid; place-items: center;
  width: 1.45rem; height: 1.45rem; border: 1px solid var(--channel); border-radius: 50%;
  background: var(--channel-soft); color: var(--channel);
}
.marker :global(svg) { width: 0.85rem; height: 0.85rem }
.marker.announcement { width: 1.8rem; height: 1.8rem; background: var(--channel); color: var(--background) }

/* Posts of one day and channel share a spot, and a spoiler mustn't be the one that's hidden. */
.marker.spoiler { z-index: 1; border-color: transparent; background: var(--destructive); color: var(--background) }
