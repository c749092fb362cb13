ul { display: grid; gap: 0.35rem; margin: 0; padding: 0; list-style: none; }

.lane {
  display: flex;
  flex-wrap: wrap;
  gap: 0 0.75rem;
  align-items: baseline;
  justify-content: space-between;
  width: 100%;
  padding: 0.35rem 0.7rem;
  border: 1px solid var(--border);
  border-radius: var(--radius);
  background: var(--card);
}

.lane i { font-size: 1.2rem; }
small { color: var(--muted-foreground); }
.scoring { border-color: #a87b00; background: var(--gold); color: var(--ink); }
.scoring small { color: inherit; font-weight: 700; }
.chosen { outline: 2px solid var(--primary); outline-offset: -2px; }

/* style.css lays these out on a small screen. */
