p { margin: 0 }
small { color: var(--muted-foreground) }

.withdrawal { display: grid; gap: 0.5rem; padding: 0.5rem 0.7rem; border: 1px solid var(--border); border-radius: var(--radius) }
header { display: flex; align-items: center; justify-content: space-between; overflow-wrap: anywhere }
header .badge { flex: none }
header label { display: flex; flex: 1; gap: 0.5rem; align-items: center }
.amount { display: grid; gap: 0.5rem; grid-template-columns: minmax(0, 1fr) 4.2rem auto; align-items: center }
.period { display: grid; gap: 0.35rem; grid-template-columns: repeat(auto-fit, minmax(6.3rem, 1fr)) }
.period label { gap: 0.15rem; font-size: 0.8rem }
.amount :global(input), select { width: 100%; min-width: 0 }
.fold { display: grid; gap: 0.4rem; grid-template-columns: minmax(0, 1fr) }
.fold > button { display: flex; gap: 0.25rem; align-items: center; justify-content: start; min-height: 1.5rem; font-size: 0.875rem; font-weight: 500; color: var(--primary-text) }

.together { display: block; margin-bottom: 0.4rem }
.loser { display: grid; gap: 0 0.5rem; grid-template-columns: 1fr auto; width: 100%; margin-top: 3px; padding: 0.3rem 0.6rem; border-radius: 6px; background: color-mix(in srgb, var(--harm) 8%, transparent); text-align: start; white-space: normal; overflow-wrap: anywhere }
.loser:hover { background: color-mix(in srgb, var(--harm) 16%, transparent) }
.loser b { color: var(--harm) }
.loser small { grid-column: 1 / -1 }
.drawdown { margin-top: 0.5rem; color: var(--harm) }
