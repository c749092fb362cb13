.stadium { position: relative; overflow: clip; border-radius: 12px; box-shadow: 0 2px 10px #0003; user-select: none; }

/* On a short screen, style.css makes these stick to the top. */
.signs { position: relative; z-index: 1; }
