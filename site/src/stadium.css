.stadium { position: relative; overflow: hidden; border-radius: 12px; box-shadow: 0 2px 10px #0003; user-select: none; }
.steerable { cursor: ew-resize; touch-action: pan-y; }
