h3 { overflow-wrap: anywhere }
label { gap: 0.15rem; font-size: 0.8rem }
label :global(input), select { width: 100%; min-width: 0 }
.fields { display: grid; gap: 0.5rem; grid-auto-columns: minmax(0, 1fr); grid-auto-flow: column; align-items: end }
.outlet { margin-bottom: 0.5rem }
.months { display: grid; gap: 0.3rem; grid-template-columns: repeat(6, minmax(0, 1fr)); text-align: center }

/* Each month's field is filled like a gauge, to show the shape of the year. */
.months :global(input) { padding-inline: 0; background-image: linear-gradient(#3d8fd938, #3d8fd938); background-position: bottom; background-repeat: no-repeat; text-align: center }
