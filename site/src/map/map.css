.map { border: 1px solid var(--border); border-radius: var(--radius); background: var(--card); overflow: hidden }
svg { overflow: visible; user-select: none }

/* Its end is left clear for the zoom buttons. */
footer { display: flex; flex-wrap: wrap; gap: 0.5rem 1rem; align-items: center; justify-content: space-between; padding: 0.5rem 8rem 0.5rem 1rem }

@media (max-width: 30rem) {
  footer { padding-inline-end: 1rem }
  footer .legend { width: calc(100% - 6.5rem); min-height: 2rem }
}

.reach { fill: none; stroke-linejoin: round; transition: opacity 0.2s }
.faded { opacity: 0.3 }
.bed { stroke: light-dark(#9c8f6b, #6f6a55); stroke-width: 2; stroke-dasharray: 2 5; stroke-linecap: round }
.strand { stroke: var(--color) }
.ripple { stroke: #fff; opacity: 0.6; stroke-linecap: round; stroke-dasharray: 7 22; pointer-events: none }

.mouth { text-anchor: middle; font-size: 13.5px; fill: light-dark(#174a63, #b4dcf0) }
.mouth .name { font: italic 18px var(--font-heading) }

@media (prefers-reduced-motion: no-preference) {
  .reach:not(.faded) .ripple { animation: drift 1.8s linear infinite }
}

@keyframes drift { to { stroke-dashoffset: -29 } }
