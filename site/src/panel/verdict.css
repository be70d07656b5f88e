p { margin: 0 }
small { color: var(--muted-foreground) }

.together { display: block; margin-bottom: 0.4rem }
.loser { display: grid; gap: 0 0.5rem; grid-template-columns: 1fr auto; width: 100%; margin-top: 3px; padding: 0.3rem 0.6rem; border-radius: 6px; background: color-mix(in srgb, var(--harm) 8%, transparent); text-align: start; white-space: normal; overflow-wrap: anywhere }
.loser:hover { background: color-mix(in srgb, var(--harm) 16%, transparent) }
.loser b { color: var(--harm) }
.loser small { grid-column: 1 / -1 }
.drawdown { margin-top: 0.5rem; color: var(--harm) }
