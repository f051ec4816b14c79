.moon { width: 1.1em; height: 1.1em; flex: none }
circle { fill: #2c3360; stroke: #737aa8; stroke-width: 1.5 }
path { fill: var(--moonlight) }
