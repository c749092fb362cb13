.stadium { position: relative; overflow: clip; border-radius: 12px; box-shadow: 0 2px 10px #0003; user-select: none; }
.signs { position: relative; z-index: 1; }

/* There's no room for both the pitch and the word box, so the wind and the clock stay as the pitch scrolls off. */
@media (max-height: 499px) {
  .signs { position: sticky; top: calc(-1 * var(--overview-height)); }
}
