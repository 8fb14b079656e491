svg { display: block; width: 100%; max-width: 26rem }
polygon { fill: var(--tint); opacity: 0.16 }
polyline { fill: none; stroke: var(--tint); stroke-width: 2.5; stroke-linejoin: round }
.guide { fill: none; stroke: var(--foreground); stroke-dasharray: 3 3 }
circle { fill: var(--foreground); stroke: var(--sheet); stroke-width: 2 }
text { fill: var(--muted-foreground); font-size: 11.5px }
.strong { fill: var(--foreground); font-weight: 600 }
