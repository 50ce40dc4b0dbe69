/* On a phone a line may wrap, but never inside its dates. */
.status.dated { white-space: normal }
.date { white-space: nowrap }

/* A long name wraps too, or it would push the dates off the screen. */
.who { min-width: 6.25rem; white-space: normal; overflow-wrap: anywhere }
