section, dl { display: grid; gap: 0.4375rem; margin: 0 }
dl { grid-template-columns: 1fr 1fr; column-gap: 0.75rem }

/* A fate's count sits beside its name, with its meaning and the untouched count below. */
dl b { position: absolute; top: 0; right: 0 }
dl div { position: relative; padding-left: 0.5rem; border-left: 2px solid var(--tint); line-height: 1.2 }
dt { color: var(--tint); font-size: 0.8125rem; font-weight: 600 }
dd { margin: 0; font-family: var(--mono); font-size: 0.8125rem }
small { display: block; color: var(--dim); font-size: 0.6875rem; font-weight: 400 }

.goal { display: grid; grid-template-columns: 1fr auto; align-items: baseline; gap: 0.125rem; font-size: 0.8125rem }
.bar { grid-column: 1 / -1; height: 4px; background: var(--well) }
.bar span { display: block; height: 100%; background: var(--tint); box-shadow: 0 0 8px var(--tint) }

.shares { display: flex; justify-content: space-between; gap: 0.5rem; margin: 0; padding: 0; list-style: none }
.shares li { margin: 0; color: var(--tint); font-size: 0.6875rem; line-height: 1.2 }
.shares b { display: block; min-width: 6ch; color: var(--bright); font-family: var(--mono); font-weight: 400 }

.verdict { margin-left: 0.375rem; font-size: 0.625rem; font-style: normal; font-weight: 700; text-transform: uppercase }
.met { color: var(--good) }
.missed { color: var(--bad) }
