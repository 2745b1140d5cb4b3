.picker { display: grid; grid-template-columns: auto 1fr; align-items: center; gap: 0.5rem }

.left-on { padding: 0 0.25rem; border-radius: 3px; background: var(--wary); color: var(--room); font-size: 0.6875rem; font-weight: 700; white-space: nowrap }

.flag { position: absolute; inset-block: 0; border-left: 1px dashed color-mix(in srgb, var(--tint) 60%, transparent); pointer-events: none }
.flag span { display: block; padding: 1px 3px; border-radius: 0 0 3px; background: var(--tint); color: var(--room); font: 700 0.625rem var(--mono) }
.flag.ahead { opacity: 0.5 }
