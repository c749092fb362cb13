.entry { display: flex; flex-wrap: wrap; gap: 0 1.25rem; align-items: baseline; }
.entry > * { margin: 0; }
.entry h1 { font-size: clamp(1.7rem, 4vw, 2.7rem); }
.entry p { font: 1.15rem var(--font-heading); }

.lobby { display: grid; grid-template-columns: 1fr 1.15fr; gap: 1.25rem 3rem; align-items: start; margin-top: 0.25rem; }
ol { display: grid; gap: 0.6rem; margin: 0; padding-left: 1.5rem; font-size: 1.02rem; }
li::marker { color: var(--primary-text); font: 700 1.25rem var(--font-heading); }

.choices { display: grid; gap: 0.8rem; }
.choices .row button { flex: 1; height: 3rem; font-size: 1.1rem; font-weight: 700; }

.rivals { display: grid; grid-template-columns: repeat(3, 1fr); gap: 0.6rem; }
.rival {
  position: relative;
  display: grid;
  gap: 0.1rem;
  align-content: start;
  padding: 0.6rem 0.75rem;
  border: 1px solid var(--border);
  border-left: 8px solid var(--away);
  border-radius: 3px 8px 8px 3px;
  background: var(--card);
  cursor: pointer;
}

.rival:nth-child(2) { border-left-width: 14px; }
.rival:nth-child(3) { border-left-width: 22px; }
.rival b { font: 700 1.1rem var(--font-heading); }
.record { color: var(--primary-text); font-weight: 700; }
.rival.chosen { outline: 2px solid var(--primary); }
.rival:has(:focus-visible) { outline-width: 4px; }

.challenge {
  display: flex;
  gap: 1rem;
  align-items: center;
  justify-content: space-between;
  padding: 0.5rem 0.75rem;
  border-radius: var(--radius);
  background: var(--gold);
  color: var(--ink);
}

@media (max-width: 860px) {
  .lobby { grid-template-columns: 1fr; }
  .rivals { gap: 0.4rem; }
  .rival, .rival:nth-child(n) { padding: 0.4rem; border-left-width: 6px; line-height: 1.25; }
  .rival b { font-size: 1rem; }
}
