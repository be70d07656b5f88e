.guide { width: min(38rem, 100% - 2rem) }
h2 { outline: none }
p { margin: 0 }
