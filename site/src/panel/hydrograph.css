figure { margin: 0; font-size: 0.75rem; color: var(--muted-foreground) }
figcaption { display: flex; justify-content: space-between; margin: 0 0 0.25rem; font-size: inherit }
.key::before { content: ""; display: inline-block; width: 1rem; margin: 0 0.3rem 0.2rem 0; border-top: 2px solid var(--foreground) }

.plot { position: relative }
.plot:has(:focus-visible) { outline: 2px solid var(--primary); outline-offset: 2px }
svg { display: block; width: 100%; height: 4.2rem; overflow: visible }
.water { fill: var(--color) }
.demand, .cursor { fill: none; stroke: var(--foreground); stroke-width: 1.5; vector-effect: non-scaling-stroke }

/* The slider lies unseen over the bars. With a thumb that's one bar wide, the two line up. */
.plot :global(input) { position: absolute; inset: 0; width: 100%; height: 100%; margin: 0; padding: 0; opacity: 0; appearance: none; cursor: ew-resize }
.plot { container-type: inline-size }
.plot :global(input)::-webkit-slider-thumb { appearance: none; width: calc(100cqw / 36); height: 4.2rem; border: 0 }
.plot :global(input)::-moz-range-thumb { width: calc(100cqw / 36); height: 4.2rem; border: 0 }

.years { display: flex }
.years span { flex: 1; padding: 0.15rem 0.3rem 0; border-left: 1px solid var(--border) }
