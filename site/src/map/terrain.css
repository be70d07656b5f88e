.contour { fill: none; stroke-linecap: round; stroke-linejoin: round }
.edge { stroke: light-dark(#d9d3b9, #2b3833) }
.level-0 { stroke: light-dark(#ece8d0, #1a2422) }
.level-1 { stroke: light-dark(#e4e7c9, #1d2a25) }
.level-2 { stroke: light-dark(#d9e4c0, #203128) }
.rock { fill: light-dark(#a9a493, #59635f) }
.snow { fill: light-dark(#fff, #c5d0ce) }
.crops { fill: none; stroke: light-dark(#bccb8c, #3a4d2f); stroke-width: 4; stroke-dasharray: 20 3 }
.marsh { fill: light-dark(#b5d9c4, #23453e) }
.sea { fill: light-dark(#9ccbdf, #164058); opacity: 0.55 }
.sea:first-of-type, g + .sea { fill: light-dark(#c9e3ea, #14303f); opacity: 1 }
