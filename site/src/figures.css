.pin { transition: transform var(--pan); }
.pin.instant { transition: none; }
.sized { transform: scale(var(--figure-scale)); }

.player.home { --shirt: var(--home); }
.player.away { --shirt: var(--away); }
.player.keeper.home { --shirt: #f0b429; }
.player.keeper.away { --shirt: #6b3fa0; }

.shadow { fill: #0003; }
.limb { fill: none; stroke: var(--ink); stroke-width: 3; stroke-linecap: round; stroke-linejoin: round; }
.cover { fill: var(--shirt); }
.pages { fill: var(--paper); }
.eye, .glove { fill: white; }
.cover, .pages, .glove { stroke: var(--ink); stroke-width: 1.5; }
.spine { stroke: #0005; stroke-width: 1.5; }
.lettering { stroke: #ffe9a8; stroke-width: 2; stroke-linecap: round; }

.body { animation: bob 1.1s ease-in-out infinite alternate; }
.away .body { animation-delay: -0.6s; }
.boot { transform-origin: 5px -16px; }
.kicking .boot { animation: swing 0.45s ease-out; }

@keyframes bob { to { transform: translateY(2px); } }
@keyframes swing { 30% { transform: rotate(-85deg); } }

.leather circle { fill: white; }
.leather circle, .leather path { stroke: var(--ink); stroke-width: 1.3; }

.in-view {
  translate: clamp(
    var(--reach) - var(--x) / var(--figure-scale),
    0px,
    (100% - var(--x)) / var(--figure-scale) - var(--reach)
  );
}

.slip rect { fill: var(--slip, var(--paper)); stroke: var(--ink); stroke-width: 1.2; }
.slip text { fill: var(--ink); font: 700 17px var(--font-heading); text-anchor: middle; }
