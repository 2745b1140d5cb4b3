ol { max-height: 16rem; margin: 0.375rem 0 0; padding: 0; overflow-y: auto; list-style: none }
li { display: flex; align-items: center; gap: 0.75rem; min-height: 2rem; margin: 0; border-top: 1px solid var(--rule); font-size: 0.8125rem }
li span { flex: 1 }
li b { color: var(--tint) }
.link { font: 0.75rem var(--mono) }
.alarm { color: var(--bad) }
p { margin: 0.5rem 0 0; font-size: 0.8125rem }
p, small { color: var(--dim) }
