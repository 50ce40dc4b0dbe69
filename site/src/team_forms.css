.add-people { display: flex; flex-direction: row; flex-wrap: wrap; align-items: start; gap: 0.5rem; max-width: 40rem }
.add-people > :global(:first-child) { flex: 1 1 14rem }
.close-team { margin-inline-end: auto }
