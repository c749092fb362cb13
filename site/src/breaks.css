.curtain {
  position: absolute;
  inset: 0;
  z-index: 2;
  display: grid;
  place-content: center;
  background: #14210fc4;
  color: var(--paper);
  font: 700 clamp(2.2rem, 7vw, 5rem) / 1.1 var(--font-heading);
  text-align: center;
  backdrop-filter: blur(3px);
  animation: fall 0.5s;
}

.curtain strong { font-weight: inherit; }
.curtain span { color: var(--gold); }

@keyframes fall { from { opacity: 0; } }

@media (min-width: 1001px) {
  section { grid-column: span 2; }
}
