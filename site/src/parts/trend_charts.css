.trends { display: grid; grid-template-columns: repeat(auto-fill, minmax(min(13rem, 44%), 1fr)); gap: 1.3rem }
figcaption { color: var(--foreground); font-size: 0.92rem; font-weight: 600 }
svg { display: block; width: 100% }
.axis { stroke: var(--rule) }
.step { stroke: var(--tint); stroke-width: 2.5 }
rect { fill: var(--tint); opacity: 0.3 }
circle { fill: var(--tint) }
text { fill: var(--muted-foreground); font-size: 12px; text-anchor: middle }
.value { fill: var(--foreground); paint-order: stroke; stroke: var(--sheet); stroke-width: 3px }

@media (max-width: 34rem) {
  text { font-size: 15px }
}
