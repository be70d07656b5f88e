.amount { display: grid; gap: 0.5rem; grid-template-columns: minmax(0, 1fr) 4.2rem auto; align-items: center }
.amount :global(input) { width: 100%; min-width: 0 }
