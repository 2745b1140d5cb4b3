section, dl { display: grid; gap: 0.4375rem; margin: 0 }
dl { grid-template-columns: 1fr 1fr; column-gap: 0.75rem }

/* A fate's count sits beside its name, with its meaning and the untouched count below. */
dl b { position: absolute; top: 0; right: 0 }
dl div { position: relative; padding-left: 0.5rem; border-left: 2px solid var(--tint); line-height: 1.2 }
dt { color: var(--tint); font-size: 0.8125rem; font-weight: 600 }
dd { margin: 0; font-family: var(--mono); font-size: 0.8125rem }
small { display: block; color: var(--dim); font-size: 0.6875rem; font-weight: 400 }
