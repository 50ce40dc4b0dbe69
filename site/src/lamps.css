.lamps { display: inline-flex; gap: 0.12em; vertical-align: middle; font-size: 1.35rem; flex: none }
.lamps.large { flex-wrap: wrap; font-size: 3.3rem; gap: 0.2em }
svg { width: 1em; height: 1em; overflow: visible }

.bowl { fill: none; stroke: var(--muted-foreground); stroke-width: 1.2; stroke-linejoin: round; opacity: 0.55 }
.wick { fill: none; stroke: var(--muted-foreground); stroke-width: 1.2; stroke-linecap: round; opacity: 0.55 }
.lit .bowl { fill: var(--clay); stroke: var(--clay); opacity: 1 }
.flame { fill: var(--marigold) }
.glow { fill: #fff1b8 }
.large .flame { filter: drop-shadow(0 0 3px var(--marigold)) }
.extra .flame { fill: var(--kumkum) }
.extra .bowl { fill: var(--kumkum); stroke: var(--kumkum) }
