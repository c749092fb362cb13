@import "stet/look";

@palette { color: #1f5fbf; gray: warm }

:root {
  --font-heading: "Iowan Old Style", "Palatino Linotype", Palatino, Georgia, "Liberation Serif", serif;
  --radius: 8px;

  /* The stadium keeps these colors in dark mode too. */
  --ink: #221e19;
  --paper: #fffaf0;
  --grass: #35874a;
  --home: #2468d6;
  --away: #d03a34;
  --gold: #ffd24a;

  /* Everything that the camera moves has to take the same time, or it would drift apart. */
  --pan: 0.7s ease-in-out;
  --figure-scale: 1;
}

body { background: light-dark(#f5eedd, #191713); }

@media (max-width: 760px) {
  :root { --figure-scale: 0.72; }
}

@media (prefers-reduced-motion: reduce) {
  :root { --pan: 0s; }
  * { animation: none !important; }
}
