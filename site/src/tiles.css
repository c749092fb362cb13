.tiles { display: flex; gap: 4px; min-width: 0; }

span {
  flex: 0 1 2.5rem;
  border: 1px solid #b9a77f;
  border-bottom-width: 3px;
  border-radius: 6px;
  background: var(--paper);
  color: var(--ink);
  font: 700 1.45rem / 2.3rem var(--font-heading);
  text-align: center;
  text-transform: uppercase;
  transition: background 0.15s, translate 0.15s;
}

.lit { background: var(--gold); border-color: #a87b00; translate: 0 -3px; }
.repeat { opacity: 0.5; }
