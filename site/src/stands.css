.stands { display: block; width: 100%; height: 60px; background: #2b1d14; }
.shelf { fill: #8a6238; }
.spectator circle { fill: white; }
.spectator path { stroke: #ffe9a890; }
.cheering .jump { animation: jump 0.25s ease-out infinite alternate; }

.gusts { position: absolute; inset: 0; width: 100%; height: 100%; pointer-events: none; }
.gust { transform: translateX(-10%); animation: cross linear infinite; }
.toward-a .gust { animation-name: cross-back; }
.gust path { fill: none; stroke: #ffffff55; stroke-width: 2; stroke-linecap: round; }
.gust text { fill: #ffffffb0; font: italic 26px var(--font-heading); }
.toward-a path { transform: scaleX(-1) translateX(-12px); }

@keyframes jump { to { transform: translateY(-4px); } }
@keyframes cross { to { transform: translateX(calc(100% + 120px)); } }
@keyframes cross-back { from { transform: translateX(110%); } to { transform: translateX(-130px); } }

@media (max-width: 760px) {
  .stands { height: 30px; }
  .gust text { font-size: 16px; }
}
