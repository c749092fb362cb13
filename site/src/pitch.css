.pitch {
  display: block;
  width: 100%;
  height: clamp(230px, 100dvh - 490px, 420px);
  overflow: visible;
  background: var(--grass);
  user-select: none;
}

.guarded { transition: transform var(--pan), fill var(--pan); }
.guarded.home { fill: #1546d0; fill-opacity: 0.5; }
.guarded.away { fill: #e8323c; fill-opacity: 0.55; }
.stance { transition: transform var(--pan); }

.caption { fill: white; text-anchor: middle; paint-order: stroke; stroke: #10301bb0; stroke-width: 3; stroke-linejoin: round; }
.name { font: 700 11px var(--font-sans); letter-spacing: 0.06em; text-transform: uppercase; }
.words { font: italic 15px var(--font-heading); }
.wide .caption { display: none; }
