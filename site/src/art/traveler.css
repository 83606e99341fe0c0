.traveler { fill: none; stroke: #1d1712; stroke-width: 2.2; stroke-linecap: round; stroke-linejoin: round }
.coat { fill: var(--coat) }
.trim { fill: var(--trim) }
.echo { opacity: 0.35; stroke: var(--loop); animation: flicker 1.8s ease-in-out infinite }

@keyframes flicker { 50% { opacity: 0.15 } }
