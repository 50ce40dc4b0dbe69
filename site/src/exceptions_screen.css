article { display: grid; grid-template-columns: repeat(auto-fit, minmax(min(100%, 20rem), 1fr)); align-items: start; gap: 1.5rem 3rem; border-inline-start: 4px solid var(--kumkum); overflow-wrap: anywhere }
article h2 { font-family: var(--font-heading); font-size: 1.4rem }
article > div { margin: 0 }
