fieldset { display: grid; gap: 0.4rem }
.tick {
  display: flex; align-items: center; gap: 0.75rem; width: auto; padding: 0.55rem 0.8rem;
  border: 1px solid var(--border); border-radius: var(--radius);
}
.tick:has(:checked), div.tick { background: var(--muted); border-color: var(--input) }
details .tick { margin-top: 0.4rem }
.words { display: grid; flex: 1; font-weight: 600; overflow-wrap: anywhere }
.words small { color: var(--muted-foreground); font-weight: 400 }
