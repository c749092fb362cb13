.ball-word { display: grid; grid-template-columns: 1fr auto; gap: 0.75rem; align-items: center; }
.tally { color: var(--muted-foreground); font-variant-numeric: tabular-nums; white-space: nowrap; }
.tally.enough { color: var(--good); font-weight: 700; }

form { display: grid; grid-template-columns: 1fr auto; gap: 0.5rem; max-width: none; }
input { min-width: 0; height: 3rem; font: 700 1.5rem var(--font-heading); text-transform: lowercase; }
input::placeholder { font-style: italic; font-weight: 400; }
form button { height: 3rem; padding-inline: 1.5rem; font-size: 1.1rem; }

.advice { min-height: 1.5em; color: var(--muted-foreground); }
.good-advice { color: var(--good); font-weight: 600; }
.goal-advice { color: var(--golden); font-weight: 700; }
.bad-advice { color: var(--bad); }
.clue { font: 700 1.2rem var(--font-heading); letter-spacing: 0.2em; }

@media (max-width: 420px) {
  input.long { font-size: 1.05rem; }
}
