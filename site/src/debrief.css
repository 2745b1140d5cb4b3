section { display: grid; grid-template-columns: minmax(0, 1fr); gap: 0.625rem }
.summary { margin: 0; font-size: 1.0625rem }
.topic { margin: 0.5rem 0 0; padding-top: 1rem; border-top: 1px solid var(--rule); font-size: 1.0625rem }

.outcome { display: flex; flex-wrap: wrap; align-items: center; gap: 0.25rem 1rem }
.outcome h3 { width: 7rem; margin: 0; color: var(--dim); font-size: 0.8125rem; font-weight: 400 }
.parts { display: flex; flex: 1 1 18rem; gap: 2px }

.parts span {
  flex-basis: 0;
  padding: 0.25rem 0.5rem;
  border-bottom: 2px solid var(--tint);
  background: color-mix(in srgb, var(--tint) 14%, var(--panel));
  color: var(--tint);
  font: 0.75rem var(--mono);
  white-space: nowrap;
}

.link { font-family: var(--mono) }
.fate { color: var(--tint); font-weight: 600 }
.reason { white-space: normal }
