.marker { cursor: pointer; outline: none; --ring: var(--foreground) }
.faded { opacity: 0.62 }
.marker:hover, .marker:focus-visible { opacity: 1 }
.short { --ring: var(--short) }
.harmed { --ring: var(--harm) }

.disc { fill: var(--card); stroke: var(--ring); stroke-width: 1.5 }
.short .disc { stroke-width: 3.5 }
.symbol { color: var(--ring); font-size: 18px }
.halo { fill: transparent; stroke: transparent; stroke-width: 2; transition: stroke 0.15s }
.marker:hover .halo, [aria-pressed="true"] .halo { stroke: var(--ring); fill: #fff4 }
.marker:focus-visible .halo { stroke: var(--primary); stroke-width: 4 }
[aria-pressed="true"] .disc { fill: var(--ring) }
[aria-pressed="true"] .symbol { color: var(--card) }

.shore { fill: light-dark(#f3ecd455, #0002); stroke: light-dark(#6d9cb5, #4d7a93); stroke-dasharray: 3 3 }
.lake { fill: light-dark(#93c8e8, #2b6b94); opacity: 0.92 }

text { text-anchor: middle; paint-order: stroke; stroke: var(--land); stroke-opacity: 0.75; stroke-width: 3; stroke-linejoin: round }
.name { font-size: 14.5px; font-weight: 600; fill: var(--foreground) }
.figure { font-size: 13.5px; fill: light-dark(#4d5850, #aab8b2) }
.short .figure { fill: var(--ring); font-weight: 700 }

.pump path { stroke: var(--harm); stroke-width: 4 }
.pump rect { fill: var(--harm) }
.pump text { fill: var(--card); stroke: none; font-size: 13.5px; font-weight: 700 }
