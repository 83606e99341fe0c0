.skyline { fill: var(--city) }
.cut { fill: none; stroke: var(--sky); stroke-width: 4 }
.line { fill: none; stroke: var(--city); stroke-width: 8; stroke-linejoin: round }
