.add-people { display: flex; flex-direction: row; flex-wrap: wrap; align-items: start; gap: 0.5rem; max-width: 40rem }
.add-people > :global(:first-child) { flex: 1 1 14rem }
.close-team { margin-inline-end: auto }

/* An address is never cut short, since two may differ only at their ends. */
.offer { display: flex; flex: 1; flex-wrap: wrap; justify-content: space-between; align-items: baseline; column-gap: 1rem; min-width: 0; padding-block: 0.45rem; white-space: normal; overflow-wrap: anywhere }
.offer .address { flex-basis: 100%; font-size: 0.95rem }
