ul { display: grid; gap: 0.35rem; margin: 0; padding: 0; list-style: none; }

.lane {
  display: flex;
  flex-wrap: wrap;
  gap: 0 0.75rem;
  align-items: baseline;
  justify-content: space-between;
  width: 100%;
  padding: 0.35rem 0.7rem;
  border: 1px solid var(--border);
  border-radius: var(--radius);
  background: var(--card);
}

.lane i { font-size: 1.2rem; }
small { color: var(--muted-foreground); }
.scoring { border-color: #a87b00; background: var(--gold); color: var(--ink); }
.scoring small { color: inherit; font-weight: 700; }
.chosen { outline: 2px solid var(--primary); outline-offset: -2px; }

@media (max-width: 760px), (max-height: 499px) {
  .openings { gap: 0.3rem; }
  ul { grid-template-columns: repeat(auto-fit, minmax(45%, 1fr)); }
  .lane { flex-direction: column; height: 100%; padding: 0.2rem 0.5rem; line-height: 1.2; }
  .lane i { font-size: 1rem; }
}

/* In one column the lanes come between the pitch and the word box, and scroll sooner than push those
   apart. The stands, the headings, the tiles and the box take 14rem. */
@media (max-width: 479px), (max-width: 760px) and (min-height: 641px) {
  .openings { order: -1; }
  .own { max-height: calc(100svh - var(--phone-pitch-height) - 14rem); overflow-y: auto; }
}

/* Here the pitch may scroll off, and the signs and the advice take the place of the stands. */
@media (max-width: 479px) and (max-height: 499px) {
  .own { max-height: max(2.7rem, 100svh - 16rem); }
}
