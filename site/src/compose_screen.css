form { max-width: none }
.composer { display: grid; grid-template-columns: repeat(auto-fit, minmax(min(100%, 24rem), 1fr)); align-items: start; gap: 1.5rem }
fieldset { min-width: 0; margin: 0; padding: 0; border: 0 }
textarea { min-height: 12rem }
.reach { margin: 0; font-size: 0.9rem }
.declined { border-inline-start: 4px solid var(--kumkum) }

.chips { display: flex; flex-wrap: wrap; gap: 0.5rem }
.chips label { display: flex; align-items: center; gap: 0.45rem; padding: 0.4rem 0.85rem 0.4rem 0.7rem; border: 1px solid var(--border); border-radius: 2rem; cursor: pointer }
.chips label:has(:checked) { border-color: var(--primary); background: var(--chosen) }
.chips input { margin: 0 }

footer { display: flex; justify-content: end; gap: 0.5rem; padding-top: 1rem; border-top: 1px solid var(--border) }
