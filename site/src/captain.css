/* The browser keeps a swipe up or down, to scroll the page, and leaves a sideways one to the captain. */
.steerable { cursor: ew-resize; touch-action: pan-y; }
