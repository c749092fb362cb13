@import "stet/look";

@palette { color: #1f5fbf; gray: warm }

:root {
  --font-heading: "Iowan Old Style", "Palatino Linotype", Palatino, Georgia, "Liberation Serif", serif;
  --radius: 8px;

  --good: light-dark(#17692f, #6fdc8c);
  --golden: light-dark(#8a5a00, #ffd24a);
  --bad: light-dark(#b3261e, #ff9188);

  /* The stadium keeps these colors in dark mode too. */
  --ink: #221e19;
  --paper: #fffaf0;
  --grass: #35874a;
  --home: #2468d6;
  --away: #d03a34;
  --gold: #ffd24a;

  /* Everything that the camera moves has to take the same time, or it would drift apart. */
  --pan: 0.7s ease-in-out;
  --figure-scale: 1;

  /* The strip of letters along the top of the stadium. The signs hang just below it. */
  --overview-height: 26px;
}

html, body { background: light-dark(#f5eedd, #191713); }

.page { display: grid; grid-template-columns: minmax(0, 1fr); gap: 0.9rem; max-width: 1320px; margin-inline: auto; padding: 0.9rem 1.25rem 2rem; }

.masthead { display: grid; grid-template-columns: 1fr auto 1fr; gap: 1rem; align-items: center; }
.masthead h1 { margin: 0; font-size: 1.3rem; }
.tools { display: flex; justify-content: end; }

.dugout { display: grid; grid-template-columns: 1.25fr 1fr 1fr; gap: 1rem 2.25rem; align-items: start; }
.dugout > * { min-width: 0; }
.dugout h2 { color: var(--muted-foreground); font: 700 0.78rem var(--font-sans); letter-spacing: 0.07em; text-transform: uppercase; }
.controls { display: grid; grid-template-columns: minmax(0, 1fr); gap: 0.65rem; }
.controls > * { margin-block: 0; }
button:not(.primary, .ghost, .plain, .danger) { border: 1px solid var(--border); background: var(--card); }
i { font-family: var(--font-heading); font-size: 1.12em; }

@media (prefers-reduced-motion: reduce) {
  :root { --pan: 0s; }
  * { animation: none !important; }
}

/* Small screens. All that rearranges a match to keep the turn in sight is here, and a view's own sheet
   only adjusts its own parts. Those sheets come after this one, so a rule that overrides one
   of theirs also names the element's parent. */

/* The heights that have to be in sight together, on a phone. */
:root {
  --phone-pitch-height: clamp(180px, 44vw, 300px);
  --above-pitch-height: 3.5rem;  /* The overview and the stands. */
  --signs-height: 1.75rem;       /* The wind and the clock, once they've stuck to the top. */
  --controls-height: 10.5rem;    /* Two headings, the tiles and the word box, with their gaps. */
  --advice-height: 3.75rem;      /* Two lines, and the gap above them. */
  --one-lane-height: 2.7rem;
}

/* A tablet. */
@media (max-width: 1000px) {
  .dugout { grid-template-columns: 1fr 1fr; }
}

/* A narrow screen. */
@media (max-width: 760px) {
  :root { --figure-scale: 0.72; }
  .page { gap: 0.6rem; padding: 0.5rem 0.6rem 2rem; }
  .masthead { grid-template-columns: 1fr auto; gap: 0.3rem; }
  .masthead h1 { font-size: 1.05rem; }
  .masthead > [role="group"] { grid-area: 2 / 1 / 3 / 3; }
  .dugout { gap: 0.7rem; }
}

/* A narrow or a short one has its lanes two to a row. */
@media (max-width: 760px), (max-height: 499px) {
  .openings { gap: 0.3rem; }
  .openings ul { grid-template-columns: repeat(auto-fit, minmax(45%, 1fr)); }
  .openings .lane { flex-direction: column; height: 100%; padding: 0.2rem 0.5rem; line-height: 1.2; }
  .openings .lane i { font-size: 1rem; }
}

/* An upright phone has one column, where one on its side keeps two. The lanes come between the pitch
   and the word box, and scroll sooner than push those apart. */
@media (max-width: 479px), (max-width: 760px) and (min-height: 641px) {
  .dugout { grid-template-columns: 1fr; }
  .openings { order: -1; }
  .openings .own {
    max-height: calc(100svh - var(--above-pitch-height) - var(--phone-pitch-height) - var(--controls-height));
    overflow-y: auto;
  }
}

/* A short screen has no room for both the pitch and the word box. So the pitch scrolls off, while the
   wind and the clock stay, and the advice is kept in sight in its place. */
@media (max-height: 499px) {
  .stadium .signs { position: sticky; top: calc(-1 * var(--overview-height)); }
  #word { scroll-margin-bottom: var(--advice-height); }

  /* In one column, the lanes get what's left. */
  @media (max-width: 479px) {
    .openings .own {
      max-height: max(var(--one-lane-height), 100svh - var(--signs-height) - var(--controls-height) - var(--advice-height));
    }
  }
}
