.sign {
  position: absolute;
  top: calc(var(--overview-height) + 12px);
  display: flex;
  align-items: center;
  padding: 0.15rem 0.6rem;
  border: 2px solid var(--paper);
  border-radius: 8px;
  background: var(--ink);
  color: white;
}

.wind-sign { left: 50%; gap: 0.5rem; padding-right: 0.9rem; white-space: nowrap; translate: -50%; }
.wind-sign svg { width: 38px; }
.wind-sign b { color: var(--gold); font-size: 1.25rem; }
.gale { border-color: var(--gold); background: #3b2a78; }
.pole { stroke: white; stroke-width: 2; }
.sock { transform-origin: -16px -4px; animation: flutter 0.6s ease-in-out infinite alternate; }
.gale .sock { animation-duration: 0.12s; }

.shot-clock { right: 0.6rem; gap: 0.35rem; font-size: 1.25rem; font-weight: 700; font-variant-numeric: tabular-nums; }
.shot-clock svg { width: 22px; }
.shot-clock circle { fill: none; stroke: var(--gold); stroke-width: 5; transition: stroke-dasharray 0.3s; }
.urgent { background: #b3261e; }

@keyframes flutter { to { transform: rotate(9deg); } }

@media (max-width: 760px) {
  .sign { top: calc(var(--overview-height) + 2px); padding-block: 0; border-width: 1px; }
  .wind-sign { left: 0.4rem; font-size: 0.8rem; translate: none; }
  .wind-sign svg { width: 28px; }
  .wind-sign b { font-size: 1rem; }
  .shot-clock { right: 0.4rem; font-size: 1rem; }
  .shot-clock svg { width: 16px; }
}
