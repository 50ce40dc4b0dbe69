.board { display: grid; grid-template-columns: minmax(0, 1fr) 19rem; align-items: start; gap: 1.5rem 2rem }
.notices, .pile { display: grid; grid-template-columns: minmax(0, 1fr); gap: 0.75rem }
.notices { grid-area: 1 / 1; gap: 2rem }
.pile > h2 { margin: 0; font-size: 0.8rem; letter-spacing: 0.06em; text-transform: uppercase; color: var(--muted-foreground) }

aside { position: sticky; top: 5rem; display: grid; justify-items: center; gap: 0.75rem; text-align: center }
aside > * { margin: 0 }
.turner { display: grid; grid-template-columns: 2.5rem 1fr 2.5rem; align-items: center; width: 100% }
.turner h2 { margin: 0; font-family: var(--font-heading); font-size: 1.25rem }
.my-teams { display: flex; flex-wrap: wrap; justify-content: center; gap: 0.35rem; width: 100%; padding-top: 1rem; border-top: 1px solid var(--border) }
.my-teams a { text-decoration: none }

article { display: grid; justify-items: start; gap: 0.6rem; overflow-wrap: anywhere }
article > * { margin: 0 }
h3 { margin: 0; font-family: var(--font-heading); font-size: 1.3rem }
.byline { margin-top: -0.4rem; font-size: 0.9rem }
.waiting article { border-inline-start: 4px solid var(--marigold) }
.waiting article.urgent { border-inline-start-color: var(--kumkum) }
.withdrawn h3 { color: var(--muted-foreground); text-decoration: line-through }
.status { font-size: 0.9rem }
.later .status { white-space: normal }

@media (width < 48rem) {
  .board { grid-template-columns: minmax(0, 1fr) }
  .notices { grid-area: auto }
  aside { position: static; gap: 0.25rem; padding-block: 0.6rem }
  .my-teams { display: none }
}
