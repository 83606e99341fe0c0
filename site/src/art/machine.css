.machine { fill: none; stroke: #1d1712; stroke-width: 2.2; stroke-linecap: round; stroke-linejoin: round }

.machine :global(.brass) { --paint: #e3b24d }
.machine :global(.copper) { --paint: #cf7a48 }
.machine :global(.iron) { --paint: #7b8794 }
.machine :global(.wood) { --paint: #9a6538 }
.machine :global(.glass) { --paint: #b9e4e2 }
.machine :global(.cream) { --paint: #f8efd9 }
.machine :global(.toast) { --paint: #e0aa66 }
.machine :global(.orange) { --paint: #f7922e }
.machine :global(.red) { --paint: #cc4a3b }
.machine :global(.green) { --paint: #56a678 }
.machine :global(.blue) { --paint: #6aa0c4 }
.machine :global(.glow) { --paint: #ffe98a }

/* A part's state lays a wash over its paint. */
.machine :global(:is(.brass, .copper, .iron, .wood, .glass, .cream, .toast, .orange, .red, .green, .blue, .glow)) {
  fill: color-mix(in srgb, var(--paint), var(--wash, black 0%));
  transition: fill 0.9s;
}

.machine :global(.beam) { fill: #ffe98a40; stroke: none }
.machine :global(.tube) { stroke: #d9573f; stroke-width: 6 }
.machine :global(.tire) { stroke: #17120e; stroke-width: 7 }
.machine :global(.spokes) { stroke: var(--line, #d8cba8); stroke-width: 1.5 }
.machine :global(.teeth) { stroke: var(--line, #c3922f); stroke-width: 7; stroke-dasharray: 1; stroke-linecap: butt }

.chalked { --wash: #2f5158 100%; --line: #9dbdbf; --motion: paused; stroke: var(--line); stroke-width: 1.3; stroke-dasharray: 4 4 }
.chalked :global(.beam) { fill: none }
.chalked :global(.teeth) { opacity: 0.4 }
.ghostly { --wash: #c2386e 78%; --line: #ffc6d6; stroke: var(--line); animation: waver 2.4s ease-in-out infinite }

.machine :global(:is(.spins, .rocks, .swings, .flaps, .whirls, .hops, .drips, .puffs)) {
  transform-box: fill-box;
  transform-origin: var(--pivot, center);
  animation: var(--movement) infinite var(--motion, running);
}

.machine :global(.spins) { --movement: spin 7s linear }
.machine :global(.rocks) { --movement: rock 2s ease-in-out; --pivot: bottom }
.machine :global(.swings) { --movement: rock 2s ease-in-out; --pivot: top }
.machine :global(.flaps) { --movement: rock 2.4s ease-in-out; --pivot: bottom right }
.machine :global(.whirls) { --movement: whirl 0.6s linear }
.machine :global(.hops) { --movement: hop 2s ease-in-out }
.machine :global(.drips) { --movement: drift 2s ease-in; --distance: 18px }
.machine :global(.puffs) { --movement: drift 2s ease-out; --distance: -26px }

@keyframes spin { to { rotate: 360deg } }
@keyframes rock { 0%, 100% { rotate: -5deg } 50% { rotate: 5deg } }
@keyframes whirl { 50% { scale: 1 0.2 } }
@keyframes hop { 50% { translate: 0 -7px } }
@keyframes drift { to { translate: 0 var(--distance); opacity: 0 } }
@keyframes waver { 50% { opacity: 0.6; translate: 0 -4px } }
