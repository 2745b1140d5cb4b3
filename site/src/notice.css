section { display: flex; flex-wrap: wrap; align-items: center; gap: 0.5rem 1rem; padding-block: 0.5rem }
section:has(.alarm) { border-color: var(--bad); box-shadow: inset 0 0 2rem #ff5d7822 }
section:has(.reminder) { border-color: var(--wary) }

.message { flex: 1 1 18rem }
h2 { margin: 0 0 0.125rem; font-size: 0.9375rem }
.alarm h2 { color: var(--bad) }
time { margin-right: 0.25rem; color: var(--dim); font: 0.8125rem var(--mono) }
p { margin: 0; color: var(--prose); font-size: 0.8125rem; line-height: 1.4 }
.reminder p { color: var(--wary) }
.story h2 { color: var(--tint) }
