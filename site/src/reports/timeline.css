.scroller { overflow-x: auto }
.timeline { display: grid; gap: 2px; min-width: 49rem; padding: 0 2px 2px 0; font-size: 0.72rem; line-height: 0.95rem }
.line { display: grid; gap: 2px; grid-template-columns: 7.8rem repeat(36, minmax(0, 1fr)) }
.years, .initials { color: var(--muted-foreground) }
.years span:not(.place) { grid-column: span 12; padding-left: 0.35rem; border-left: 1px solid var(--muted-foreground); font-size: 0.8rem }
.years strong { color: var(--foreground) }
.initials { text-align: center }

.place { position: sticky; left: 0; z-index: 1; display: flex; gap: 0.35rem; align-items: center; background: var(--card); font-size: 0.8rem }
.place :global(svg) { flex: none; color: var(--muted-foreground) }
.place span { overflow: hidden; text-overflow: ellipsis; white-space: nowrap }
.centered .place { font-weight: 700 }

.cell { border-radius: 3px; font-weight: 700; text-align: center; cursor: pointer }
.is-untouched { background: rgb(70 145 195 / calc(0.04 + 0.26 * var(--level))) }
.flowing { background: linear-gradient(90deg, rgb(70 145 195 / 0.1), rgb(70 145 195 / 0.4)) }
.is-too_early { background: repeating-linear-gradient(135deg, light-dark(#9aabb0, #66777a) 0 1.5px, transparent 1.5px 4.5px) }
.is-lower { background: light-dark(#fbd9cf, #4d2d29) }
.is-short { background: light-dark(#e6cc9c, #6b5224) }
.is-harmed { background: var(--harm); color: var(--card) }
.followed, .cell:hover { outline: 1px solid var(--foreground) }
.centered .followed { outline-width: 2px }

.reading { margin: 0; font-size: 0.82rem; overflow-wrap: anywhere }
