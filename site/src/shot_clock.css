.shot-clock {
  position: absolute;
  top: 38px;
  right: 0.6rem;
  display: flex;
  gap: 0.35rem;
  align-items: center;
  padding: 0.15rem 0.6rem;
  border: 2px solid var(--paper);
  border-radius: 8px;
  background: var(--ink);
  color: white;
  font-size: 1.25rem;
  font-weight: 700;
  font-variant-numeric: tabular-nums;
}

.urgent { background: #b3261e; }
svg { width: 22px; }
circle { fill: none; stroke: var(--gold); stroke-width: 5; transition: stroke-dasharray 0.3s; }

@media (max-width: 760px) {
  .shot-clock { top: 28px; right: 0.4rem; padding-block: 0; border-width: 1px; font-size: 1rem; }
  svg { width: 16px; }
}
