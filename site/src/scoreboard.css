.scoreboard { display: flex; overflow: hidden; border-radius: 8px; background: var(--ink); color: white; font-weight: 700; }
span { display: grid; place-items: center; padding: 0.2rem 0.9rem; text-align: center; }
.home { background: var(--home); }
.away { background: var(--away); }
.score { font-size: 1.5rem; }
.score, .clock { font-variant-numeric: tabular-nums; white-space: nowrap; }
.clock { min-width: 4rem; color: var(--gold); }

@media (max-width: 760px) {
  span { padding-inline: 0.5rem; }
  .team { flex: 1; font-size: 0.75rem; line-height: 1.15; }
  .score { font-size: 1.2rem; }
  .clock { min-width: 3rem; font-size: 0.85rem; }
}
