.pitch {
  position: relative;
  display: block;
  width: 100%;
  height: clamp(230px, 100dvh - 450px, 420px);
  overflow: visible;
  background: var(--grass);
  transition: background 1s;
}

.guarded { transition: transform var(--pan), fill var(--pan); }
.guarded.home { fill: #4f86ff; fill-opacity: 0.62; }
.guarded.away { fill: #ff5f6b; fill-opacity: 0.68; }
.guarded.home.captain { fill: #7fd8ff; }
.stance { transition: transform var(--pan); }

.caption { fill: white; text-anchor: middle; paint-order: stroke; stroke: #10301bb0; stroke-width: 3; stroke-linejoin: round; }
.name { font: 700 11px var(--font-sans); letter-spacing: 0.06em; text-transform: uppercase; }
.words { font: italic 15px var(--font-heading); }
.wide { background: #235a48; }
.wide .caption { display: none; }

/* This leaves room for the lanes and the word above a phone's keyboard. */
@media (max-width: 760px) {
  .pitch { height: var(--phone-pitch-height); }
  .name { display: none; }
  .words { translate: 0 -16px; }
}
