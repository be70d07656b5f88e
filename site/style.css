@import "stet/look";

@palette { color: #17608a; gray: warm }

:root {
  --font-heading: "Iowan Old Style", "Palatino Linotype", Palatino, Georgia, "Liberation Serif", serif;
  --radius: 10px;
  --land: light-dark(#f4efdf, #161d1c);
  --short: light-dark(#85591c, #d6a860);
  --harm: light-dark(#cc2b2b, #ff7b70);
}

html, body { background: light-dark(#faf8f2, #101413) }

h3 { margin: 0 0 0.3rem; font: 600 0.72rem var(--font-sans); letter-spacing: 0.07em; text-transform: uppercase; color: var(--muted-foreground) }

.app { max-width: 110rem; margin-inline: auto; padding: 0 1rem 2rem }

.masthead { display: flex; flex-wrap: wrap; gap: 0.25rem 1rem; align-items: center; justify-content: space-between; padding-block: 0.7rem }
.masthead hgroup { display: flex; flex-flow: row wrap; gap: 0 1rem; align-items: baseline }
.masthead h1 { font-size: 1.6rem; margin: 0 }
.masthead em { font-weight: 400; color: var(--primary-text) }
.masthead p { margin: 0; color: var(--muted-foreground) }
.toolbar { display: flex; flex-wrap: wrap; gap: 0.15rem }

/* A tooltip may lie over the next place or cell that someone wants to press. */
.tip { pointer-events: none }

/* A notice may quote a long key from a file. */
.notices { overflow-wrap: anywhere }

.app > .alert { margin-bottom: 1rem }

.desk { display: grid; gap: 1rem; grid-template-columns: minmax(0, 1fr); align-items: start }

.panel, .reports { display: grid; gap: 0.8rem; grid-template-columns: minmax(0, 1fr); padding: 1rem; border: 1px solid var(--border); border-radius: var(--radius); background: var(--card) }

.reports tr { --row-background: var(--card) }
.reports th { background: var(--card) }
.reports { gap: 0.5rem; padding-top: 0.1rem }
[role="tabpanel"] { display: grid; gap: 0.8rem; grid-template-columns: minmax(0, 1fr); margin: 0; padding: 0 }

@media (min-width: 74rem) {
  .desk { grid-template: auto 1fr / minmax(0, 1fr) 24.5rem }
  .panel { grid-area: 1 / 2 / 3 }
}

/* Each headwater's water has a color wherever it's drawn. Red and brown are kept for shortfalls. */
.source-0 { --color: light-dark(#2f7fd6, #4d9bf0) }
.source-1 { --color: light-dark(#17a088, #2cc0a4) }
.source-2 { --color: light-dark(#8a5ad0, #a983ea) }
.source-3 { --color: light-dark(#dba613, #e8c04a) }
.source-4 { --color: light-dark(#d864ad, #ee8cc9) }
.source-5 { --color: light-dark(#23407f, #b3c4ff) }
.source-6 { --color: light-dark(#6fa320, #9fd04f) }
.source-7 { --color: light-dark(#27b6d8, #6fdcf5) }

.legend { display: flex; flex-wrap: wrap; gap: 0.2rem 1rem; margin: 0; padding: 0; list-style: none; font-size: 0.82rem }
.legend li { display: flex; gap: 0.4rem; align-items: center; margin: 0 }
.swatch { display: inline-block; flex: none; width: 0.75rem; height: 0.75rem; border-radius: 3px; background: var(--color) }
