.fold { display: grid; gap: 0.4rem; grid-template-columns: minmax(0, 1fr) }
.fold > button { display: flex; gap: 0.25rem; align-items: center; justify-content: start; min-height: 1.5rem; font-size: 0.875rem; font-weight: 500; color: var(--primary-text) }
