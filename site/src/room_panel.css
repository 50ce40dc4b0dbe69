fieldset { min-width: 0; margin: 0; padding: 0; border: 0 }
fieldset > .link { justify-self: start; align-self: start; font-size: 0.9rem }
.kind small { display: block; color: var(--muted-foreground) }
legend { font-weight: 600 }

.weeks { display: grid; grid-template-columns: repeat(auto-fill, minmax(8.2rem, 1fr)); gap: 0.5rem }
.week { position: relative; display: grid; grid-template-columns: 1fr; gap: 0; padding: 0.5rem 0.7rem; border: 1px solid var(--border); border-radius: var(--radius); font-size: 0.95rem; cursor: pointer }
.week > * { grid-column: 1 }
.week input { position: absolute; inset: 0; width: 100%; height: 100%; margin: 0; opacity: 0; cursor: pointer }
.week small { color: var(--leaf) }
.week.full small { color: var(--kumkum); font-weight: 600 }
.uncounted .week small { display: none }
.week:has(:checked) { border-color: var(--primary); box-shadow: 0 0 0 1px var(--primary); background: var(--chosen) }
.week:has(:focus-visible) { outline: 2px solid var(--ring); outline-offset: 2px }

.no-room { display: grid; grid-template-columns: minmax(0, 1fr); gap: 0.75rem; padding: 1rem; border-radius: var(--radius); background: color-mix(in srgb, var(--marigold) 13%, var(--card)) }
.no-room > * { margin: 0 }
.no-room button { padding-inline: 0.7rem; font-size: 0.95rem; border: 1px solid var(--border); background: var(--card) }

.full-people { display: grid; grid-template-columns: minmax(0, 1fr); gap: 0.35rem; max-height: 14rem; margin: 0; padding: 0; overflow-y: auto; list-style: none }
.full-people li { display: flex; align-items: center; justify-content: space-between; gap: 1rem; margin: 0 }
.own-weeks li { flex-wrap: wrap; gap: 0 1rem }
.own-weeks strong { margin-inline-start: auto; white-space: nowrap }
