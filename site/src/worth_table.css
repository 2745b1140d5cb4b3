#worths { display: grid; grid-template-columns: minmax(0, 1fr); gap: 0.5rem }
p { margin: 0; color: var(--prose); font-size: 0.8125rem }

/* This keeps its height while the figures fill in, so that the table doesn't move. */
.extremes { min-height: 2lh; margin: 0; padding: 0; list-style: none }
.extremes li { margin: 0 }

.amount { color: var(--dim); font-family: var(--mono); white-space: nowrap }
.amount small { display: inline-block; width: 4ch; color: inherit; font-size: 0.6875rem }
.gain { color: var(--good) }
.loss { color: var(--bad) }
