header { display: grid; gap: 0.7rem; grid-template-columns: minmax(0, 1fr) }
.title { display: flex; gap: 0.65rem; align-items: center }
.emblem { display: grid; flex: none; place-items: center; width: 2.5rem; height: 2.5rem; border-radius: 50%; background: var(--foreground); color: var(--card); font-size: 1.15rem }
hgroup { flex: 1; gap: 0; min-width: 0 }
h2 { margin: 0; font-family: var(--font-heading); font-size: 1.5rem; line-height: 1.15; overflow-wrap: anywhere }
p { margin: 0; color: var(--muted-foreground) }
strong { color: var(--foreground); white-space: nowrap }
.months { display: flex }

nav { display: grid; gap: 0.4rem; grid-template-columns: repeat(2, minmax(0, 1fr)); outline: none }
nav div { display: grid; gap: 0.4rem }
nav p { display: grid; place-items: center; min-height: 2.6rem; border: 1px dashed var(--border); border-radius: var(--radius); font-size: 0.8rem }
.move { justify-content: flex-start; height: auto; padding: 0.25rem 0.6rem; line-height: 1.2; text-align: start; white-space: normal; overflow-wrap: anywhere }
.down { flex-direction: row-reverse; text-align: end }
.move small { display: block; font-weight: 400; color: var(--muted-foreground) }
