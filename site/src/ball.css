.preview { --slip: var(--gold); --line: var(--gold); }
.preview.unsafe { --slip: #ffc9c4; --line: #ffc9c4; }

.boot, .breeze, .spot { fill: none; stroke: var(--line); stroke-width: 3; stroke-linecap: round; vector-effect: non-scaling-stroke; }
.breeze { stroke-dasharray: 2 10; stroke-width: 4; animation: blow 0.5s linear 6; }
.spot { fill: #0003; }

.carried { fill: white; font: 700 15px var(--font-sans); text-anchor: middle; paint-order: stroke; stroke: var(--ink); stroke-width: 4; stroke-linejoin: round; }

@keyframes blow { to { stroke-dashoffset: -12; } }
