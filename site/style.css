@import "stet/look";

@palette { color: #1f5fbf; gray: warm }

:root {
  --font-heading: "Iowan Old Style", "Palatino Linotype", Palatino, Georgia, "Liberation Serif", serif;
  --radius: 8px;

  --good: light-dark(#17692f, #6fdc8c);
  --golden: light-dark(#8a5a00, #ffd24a);
  --bad: light-dark(#b3261e, #ff9188);

  /* The stadium keeps these colors in dark mode too. */
  --ink: #221e19;
  --paper: #fffaf0;
  --grass: #35874a;
  --home: #2468d6;
  --away: #d03a34;
  --gold: #ffd24a;

  /* Everything that the camera moves has to take the same time, or it would drift apart. */
  --pan: 0.7s ease-in-out;
  --figure-scale: 1;

  /* The strip of letters along the top of the stadium. The signs hang just below it. */
  --overview-height: 26px;
}

html, body { background: light-dark(#f5eedd, #191713); }

.page { display: grid; grid-template-columns: minmax(0, 1fr); gap: 0.9rem; max-width: 1320px; margin-inline: auto; padding: 0.9rem 1.25rem 2rem; }

.masthead { display: grid; grid-template-columns: 1fr auto 1fr; gap: 1rem; align-items: center; }
.masthead h1 { margin: 0; font-size: 1.3rem; }
.tools { display: flex; justify-content: end; }

.dugout { display: grid; grid-template-columns: 1.25fr 1fr 1fr; gap: 1rem 2.25rem; align-items: start; }
.dugout > * { min-width: 0; }
.dugout h2 { color: var(--muted-foreground); font: 700 0.78rem var(--font-sans); letter-spacing: 0.07em; text-transform: uppercase; }
.controls { display: grid; grid-template-columns: minmax(0, 1fr); gap: 0.65rem; }
.controls > * { margin-block: 0; }
button:not(.primary, .ghost, .plain, .danger) { border: 1px solid var(--border); background: var(--card); }
i { font-family: var(--font-heading); font-size: 1.12em; }

@media (max-width: 1000px) {
  .dugout { grid-template-columns: 1fr 1fr; }
}

@media (max-width: 760px) {
  :root { --figure-scale: 0.72; --phone-pitch-height: clamp(180px, 44vw, 300px); }
  .page { gap: 0.6rem; padding: 0.5rem 0.6rem 2rem; }
  .masthead { grid-template-columns: 1fr auto; gap: 0.3rem; }
  .masthead h1 { font-size: 1.05rem; }
  .masthead > [role="group"] { grid-area: 2 / 1 / 3 / 3; }
  .dugout { gap: 0.7rem; }
}

/* A phone on its side keeps two columns. openings.css has the same condition. */
@media (max-width: 479px), (max-width: 760px) and (min-height: 641px) {
  .dugout { grid-template-columns: 1fr; }
}

@media (prefers-reduced-motion: reduce) {
  :root { --pan: 0s; }
  * { animation: none !important; }
}
