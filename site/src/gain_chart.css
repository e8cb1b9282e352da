figure { margin: 0 }
svg { display: block; width: 100%; max-width: 24rem }
text { font-size: 10.5px; fill: var(--muted-foreground) }
figcaption { margin-top: .5rem; font-size: .8125rem; color: var(--foreground) }

.frame { fill: none; stroke: var(--idle) }
.hoped { stroke: var(--input); stroke-dasharray: 3 3 }
.area { fill: var(--success-mark); opacity: .15 }
.curve { fill: none; stroke: var(--success-mark); stroke-width: 2; stroke-linejoin: round }
.marker { fill: var(--success-mark); stroke: var(--card); stroke-width: 1.5 }
