.help { width: min(34rem, 100vw - 1rem) }
h2 { margin-bottom: 1rem; outline: none }
.turns { display: grid; grid-template-columns: 1fr 1fr; gap: 1rem }
figure { margin: 0; text-align: center }
path { fill: none; stroke: var(--linen); stroke-width: 3.5; stroke-linecap: round }
.edge { stroke: var(--velvet); stroke-width: 9 }
