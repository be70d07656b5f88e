.year { display: grid; gap: 0.55rem 0.2rem; grid-template-columns: repeat(6, minmax(0, 1fr)); align-items: start; font-size: 0.8rem }
.year strong { grid-column: 1 / -1 }
label { gap: 0.1rem; font-size: 0.8rem; text-align: center }
label :global(input) { width: 100%; min-width: 0; padding-inline: 0; text-align: center }
.got { font-size: 0.72rem; font-weight: 400; line-height: 1.2 }
.outside { color: var(--muted-foreground) }
.outside :global(input) { background: var(--muted) }

/* A field has to show five digits, which a phone draws larger. */
@media (max-width: 26rem) {
  .year { grid-template-columns: repeat(4, minmax(0, 1fr)) }
}
