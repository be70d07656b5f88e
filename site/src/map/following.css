.frame { aspect-ratio: var(--shape); min-height: 20rem; max-height: 75vh; width: 100%; background: var(--land) }

/* A zoom aims at a share of the picture, so that has to be just as wide as the drawing in it. */
.frame :global(.zoomable-fit) { width: min(100%, 100cqh * var(--shape)) }

/* Any corner of the frame can hold a place, so the zoom buttons sit just below it, in the map's footer. */
.frame :global(.zoomable-buttons) { inset-block: calc(100% + 0.5rem) auto }

/* The browser would scroll the page to where a focused place is before the map pans, far outside the frame.
   With this margin it always counts as in view, and `follow_focus` scrolls to the frame instead. */
.frame :global(.marker:focus-visible) { scroll-margin: 100000px }
