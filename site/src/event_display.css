section { display: flex; flex: 1; flex-direction: column; gap: 0.375rem; min-height: 10rem }
svg { flex: 1 1 0; width: 100%; min-height: 0 }
circle, path { fill: none }

.tracker { stroke: #1f2d3f; stroke-width: 0.6 }
.calorimeter { stroke: #121c29; stroke-width: 26; stroke-dasharray: 0.86 0.14 }
.chambers { stroke: #1b2a3c; stroke-width: 4; stroke-dasharray: 0.92 0.08 }

.strokes { stroke: var(--tint); filter: drop-shadow(0 0 3px var(--tint)) }
.debris { stroke: var(--dim); stroke-width: 0.5 }
.track { stroke-width: 1 }
.hit { stroke-width: 4.6 }
.unseen { stroke-width: 1.4; stroke-dasharray: 4 3 }

/* The caption sits in the empty corners under the round picture. */
.caption { display: flex; justify-content: space-between; margin: -1.25rem 0 0; font-size: 0.8125rem; font-weight: 600 }
.caption span { color: var(--tint) }

.buffer { display: flex; align-items: center; gap: 3px }
.buffer small { margin-right: 0.25rem; color: var(--dim); font-size: 0.75rem }
.full small { color: var(--bad) }
.slot { flex: 1; height: 1rem; border-radius: 2px; background: var(--well) }
.taken { background: var(--tint); box-shadow: 0 0 6px color-mix(in srgb, var(--tint) 50%, transparent) }
.noise { background: repeating-linear-gradient(135deg, var(--tint) 0 2px, var(--well) 2px 5px) }

@media (max-width: 44rem) {
  section { min-height: 19rem }
}
