.withdrawal { display: grid; gap: 0.5rem; padding: 0.5rem 0.7rem; border: 1px solid var(--border); border-radius: var(--radius) }
header { display: flex; align-items: center; justify-content: space-between; overflow-wrap: anywhere }
header .badge { flex: none }
header label { display: flex; flex: 1; gap: 0.5rem; align-items: center }
small { color: var(--muted-foreground) }
