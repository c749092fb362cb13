.stands { display: block; width: 100%; height: 60px; background: #2b1d14; }
.shelf { fill: #8a6238; }
.spectator circle { fill: white; }
.spectator path { stroke: #ffe9a890; }
.cheering .jump { animation: jump 0.25s ease-out infinite alternate; }

.wind-sign {
  position: absolute;
  top: 38px;
  left: 50%;
  display: flex;
  gap: 0.5rem;
  align-items: center;
  padding: 0.15rem 0.9rem 0.15rem 0.6rem;
  border: 2px solid var(--paper);
  border-radius: 8px;
  background: var(--ink);
  color: white;
  white-space: nowrap;
  translate: -50%;
}

.wind-sign svg { width: 38px; }
.wind-sign b { color: var(--gold); font-size: 1.25rem; }
.wind-sign.gale { border-color: var(--gold); background: #3b2a78; }
.pole { stroke: white; stroke-width: 2; }
.sock { transform-origin: -16px -4px; animation: flutter 0.6s ease-in-out infinite alternate; }
.gale .sock { animation-duration: 0.12s; }

.gusts { position: absolute; inset: 0; width: 100%; height: 100%; pointer-events: none; }
.gust { transform: translateX(-10%); animation: cross linear infinite; }
.toward-a .gust { animation-name: cross-back; }
.gust path { fill: none; stroke: #ffffff55; stroke-width: 2; stroke-linecap: round; }
.gust text { fill: #ffffffb0; font: italic 26px var(--font-heading); }
.toward-a path { transform: scaleX(-1) translateX(-12px); }

@keyframes jump { to { transform: translateY(-4px); } }
@keyframes flutter { to { transform: rotate(9deg); } }
@keyframes cross { to { transform: translateX(calc(100% + 120px)); } }
@keyframes cross-back { from { transform: translateX(110%); } to { transform: translateX(-130px); } }

@media (max-width: 760px) {
  .stands { height: 30px; }
  .wind-sign { top: 28px; left: 0.4rem; padding-block: 0; border-width: 1px; font-size: 0.8rem; translate: none; }
  .wind-sign svg { width: 28px; }
  .wind-sign b { font-size: 1rem; }
  .gust text { font-size: 16px; }
}
