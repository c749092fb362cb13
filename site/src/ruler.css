.track { fill: #9db59b; }

.lanes { animation: appear 0.9s ease-in; }
.lanes.home { --shut: #f08a80; }
.lanes.away { --shut: #86aef5; }
.open { fill: var(--paper); }
.shut { fill: var(--shut); }
.scoring { fill: var(--gold); }
polygon { opacity: 0.45; }

.tick { fill: var(--ink); font: italic 15px var(--font-heading); text-anchor: middle; }
path { fill: var(--gold); stroke: var(--ink); stroke-width: 1.5; stroke-linejoin: round; }

.flag { animation: appear 0.9s ease-in; }
.flag line { stroke: var(--gold); stroke-width: calc(9px * var(--figure-scale)); }
.flag .edge { stroke: var(--ink); stroke-width: calc(12px * var(--figure-scale)); }

@keyframes appear { from { opacity: 0; } }

@media (max-width: 1000px) {
  .minor { display: none; }
}
