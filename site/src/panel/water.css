.summary { margin: 0 }
.shortfall { color: var(--short) }
.harm { color: var(--harm) }

ul { display: grid; gap: 3px; margin: 0; padding: 0; list-style: none; --color: light-dark(#5b7785, #8aa9b8) }
li { position: relative; display: flex; gap: 0.5rem; align-items: center; margin: 0; padding: 0.2rem 0.4rem }
li :global(svg) { flex: none; color: var(--color) }
.withdrawn { --color: var(--harm) }
.bar { position: absolute; inset: 0 auto 0 0; border-radius: 4px; background: var(--color); opacity: 0.18 }
.name { flex: 1; overflow-wrap: anywhere }
small { color: var(--muted-foreground); white-space: nowrap }
b { font-variant-numeric: tabular-nums }
