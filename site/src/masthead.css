header { display: flex; flex-wrap: wrap; align-items: center; gap: 0.25rem 1rem }
h1 { margin: 0; font-size: 1.25rem; letter-spacing: 0 }
label { font-size: 0.8125rem }
p { flex: 1 1 18rem; margin: 0; font-size: 0.8125rem; color: var(--dim) }
select { width: auto; min-height: 1.875rem; padding-block: 0; font-size: 0.8125rem }
.options { display: flex; flex-wrap: wrap; align-items: center; gap: 0.375rem 0.75rem }
