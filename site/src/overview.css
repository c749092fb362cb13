.overview { position: relative; display: block; width: 100%; height: var(--overview-height); overflow: visible; background: var(--ink); }
.tab { fill: #efe4c8; }
.tab.odd { fill: #dfd0aa; }
text { fill: var(--ink); font: 700 14px var(--font-heading); text-anchor: middle; }
.end { fill: var(--gold); font-size: 18px; }
.in-view { fill: #1d8a3e55; transition: transform var(--pan); }
circle { fill: white; stroke: var(--ink); stroke-width: 2; }

@media (max-width: 760px) {
  text, .end { font-size: 11px; }
  .narrow { display: none; }
}
