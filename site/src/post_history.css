.history { margin: 0; padding: 0 0 0 0.3rem; list-style: none }
li { position: relative; margin: 0; padding: 0 0 1rem 1.1rem; border-inline-start: 1px solid var(--border) }
li:last-child { border-color: transparent }
li::before {
  content: ""; position: absolute; inset: 0.4rem auto auto -5px;
  width: 9px; height: 9px; border-radius: 50%; background: var(--input);
}
li.withdrawn::before { background: var(--destructive) }
