#platform { display: block; width: 100%; height: 100%; min-height: 0; user-select: none; touch-action: none; }
.floor { fill: #3a2b21; stroke: #55402f; stroke-width: 2; }
.seam { stroke: #ffe8c8; stroke-opacity: 0.06; stroke-width: 1.5; }
.neighbors { stroke: #4f3c2d; stroke-width: 74; stroke-linecap: round; }

text { fill: #f0e2cf; stroke: #3a2b21; stroke-width: 4; paint-order: stroke; font: 500 17px var(--font-sans); text-anchor: middle; }
.instrument { cursor: grab; outline: none; }
.instrument:active { cursor: grabbing; }
.handle { fill: transparent; }
.instrument:hover .handle { fill: #ffffff12; }
.instrument:focus-visible .handle { stroke: white; stroke-width: 2; }
.glow { fill: var(--player); fill-opacity: 0.24; stroke: var(--player); stroke-opacity: 0.1; stroke-width: 18; }
.missed { fill: #ff5a62; fill-opacity: 0.25; stroke: #ff8f94; stroke-width: 3; stroke-dasharray: 9 7; }
.nobody { fill: #ffa9ad; font-weight: 700; }
