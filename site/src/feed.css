ol { display: grid; gap: 0.45rem; max-height: 13rem; overflow-y: auto; margin: 0; padding: 0; list-style: none; }
li { display: grid; grid-template-columns: auto 1fr; gap: 0 0.5rem; padding-left: 0.6rem; border-left: 4px solid; line-height: 1.3; }
li.home { border-color: var(--home); }
li.away { border-color: var(--away); }
li.scored .sentence { color: var(--golden); font-weight: 700; }
.minute { grid-row: span 2; min-width: 1.8rem; font-variant-numeric: tabular-nums; }
.minute, i { color: var(--muted-foreground); }

.shout {
  position: absolute;
  z-index: 1;
  top: 24%;
  left: 50%;
  display: grid;
  width: max-content;
  max-width: 92%;
  padding: 0.5rem 1.75rem 0.7rem;
  border: 2px solid var(--ink);
  border-radius: 10px;
  background: var(--paper);
  box-shadow: 0 6px 0 #0004;
  color: var(--ink);
  text-align: center;
  translate: -50%;
  rotate: -2deg;
  animation: pop 0.35s cubic-bezier(0.3, 1.7, 0.6, 1);
}

.shout strong { font: 700 clamp(1.5rem, 3.5vw, 2.2rem) / 1.15 var(--font-heading); }
.shout.scored { background: var(--gold); }
.shout.scored strong { font-size: clamp(2.2rem, 7vw, 4.5rem); }

@keyframes pop { from { scale: 0.3; opacity: 0; } }
