section { display: grid; gap: 0.4375rem; margin: 0 }
small { display: block; color: var(--dim); font-size: 0.6875rem; font-weight: 400 }
header small { margin-left: -0.5rem; font-size: 0.625rem; font-style: italic; line-height: 1; white-space: nowrap }

/* The forecast's row stays when it goes at 06:00, so that nothing moves. */
.goal { display: grid; grid-template: auto auto minmax(1.0625rem, auto) / 1fr auto; align-items: baseline; gap: 0.125rem; font-size: 0.8125rem; line-height: 1.2 }
.bar { grid-column: 1 / -1; height: 4px; background: var(--well) }
.bar span { display: block; height: 100%; background: var(--tint); box-shadow: 0 0 8px var(--tint) }

/* A forecast can still change, so it's slanted and dashed where a verdict is in bold capitals. */
.forecast { --tone: var(--wary); grid-column: 1 / -1; display: flex; align-items: baseline; gap: 0.25rem; margin: 1px 0 0; color: var(--dim); font-size: 0.6875rem; font-style: italic }
.forecast.on-course { --tone: var(--good) }
.forecast.pending { --tone: var(--dim) }
.forecast b { color: var(--tone); font-size: 0.75rem }
.course { margin-left: auto; padding: 0 0.375rem; border: 1px dashed; border-radius: 0.5rem; color: var(--tone) }

.so-far { display: flex; gap: 0.75rem; line-height: 1.2; white-space: nowrap }
.shares { flex: 1; display: flex; justify-content: space-between; gap: 0.5rem; margin: 0; padding: 0; list-style: none }
.shares li { margin: 0; color: var(--tint); font-size: 0.6875rem; line-height: 1.2 }
.shares b { display: block; min-width: 6ch; color: var(--bright); font-family: var(--mono); font-weight: 400 }

.verdict { margin-left: 0.375rem; font-size: 0.625rem; font-style: normal; font-weight: 700; text-transform: uppercase }
.met { color: var(--good) }
.missed { color: var(--bad) }
