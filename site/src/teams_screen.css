.team-cards { display: grid; grid-template-columns: repeat(auto-fill, minmax(min(100%, 19rem), 1fr)); gap: 1rem; padding: 0; list-style: none }
.team-cards > li { display: flex; flex-direction: column; gap: 0.5rem; margin: 0; overflow-wrap: anywhere }
.team-cards > li > * { margin: 0 }
.team-cards > li > .foot { margin-top: auto; padding-top: 0.5rem }
h2 { font-family: var(--font-heading); font-size: 1.3rem }
