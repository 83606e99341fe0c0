.museum { display: block; width: 100%; border-radius: var(--radius) }

.wall { fill: color-mix(in srgb, var(--city), #1a1c2b 68%) }
.floor { fill: color-mix(in srgb, var(--city), #1a1c2b 40%) }
.sky { fill: var(--sky) }
.frame { fill: none; stroke: #e9e0cd; stroke-width: 7 }
.spotlight { fill: #fff6d824 }
.plinth, .label { fill: #e9e0cd; stroke: #1d1712; stroke-width: 2 }
.label { fill: var(--gold) }
