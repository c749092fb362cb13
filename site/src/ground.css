.stretched { transition: transform var(--pan); }
.stripe { fill: #ffffff14; }
.chalk > :global(*) { fill: none; stroke: #ffffffa8; stroke-width: 2; vector-effect: non-scaling-stroke; }

.letter, .goal-letter { font-family: var(--font-heading); font-weight: 700; text-anchor: middle; }
.letter { fill: #ffffff2b; transition: font-size var(--pan); }
.goal-letter { fill: white; font-size: 30px; }

.net { fill: #ffffff30; stroke: white; stroke-width: 2; stroke-linejoin: round; }
.mesh { stroke: #ffffff90; }
.posts { stroke: white; stroke-width: 6; stroke-linecap: round; }
