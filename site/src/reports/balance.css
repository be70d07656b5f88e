p { margin: 0 }
.parts { display: flex; height: 1.3rem; border-radius: 6px; overflow: hidden }
.parts span { background: var(--color) }
.swatch { margin-right: 0.5rem }

.is-used { --color: #8aa657 }
.is-withdrawn { --color: var(--harm) }
.is-lost { --color: #e3b873 }
.is-stored { --color: #93c8e8 }
.is-in_transit { --color: #8b979e }
.is-to_sea { --color: #22638a }
