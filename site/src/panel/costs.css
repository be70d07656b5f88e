.costs, .spare { margin: 0; padding: 0; font-size: 0.875rem }
li { display: flex; gap: 0.5rem; justify-content: space-between; margin: 0; padding-block: 0.15rem; border-top: 1px solid var(--border); overflow-wrap: anywhere }
b { flex: none; color: var(--harm) }
.ending { color: var(--harm) }
