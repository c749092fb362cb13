.curtain {
  position: absolute;
  inset: 0;
  z-index: 2;
  display: grid;
  place-content: center;
  background: #14210fc4;
  color: var(--paper);
  font: 700 clamp(2.2rem, 7vw, 5rem) / 1.1 var(--font-heading);
  text-align: center;
  backdrop-filter: blur(3px);
  animation: fall 0.5s;
}

.curtain strong { font-weight: inherit; }
.curtain span { color: var(--gold); }

.confetti { position: absolute; inset: 0; z-index: -1; display: flex; justify-content: space-around; font-size: min(2rem, 4vw); }
.confetti b { position: relative; top: -12%; align-self: start; animation: tumble linear infinite; }

@keyframes fall { from { opacity: 0; } }
@keyframes tumble { to { transform: translateY(600px) rotate(400deg); } }

@media (min-width: 1001px) {
  section { grid-column: span 2; }
}
