.lanes { --trace-margin: 7px; display: flex; flex-direction: column; padding: 0.5rem 2.25rem 0.25rem 1rem }

.axis, .lane { display: grid; grid-template-columns: 14.5rem minmax(0, 1fr); column-gap: 1.5rem }
.axis { align-items: center; padding-bottom: 0.25rem }
.lane { flex: 1; min-height: 3.375rem; border-top: 1px solid var(--rule) }

.legend { grid-row: span 2; display: flex; gap: 1rem; margin: 0; font-size: 0.75rem; color: var(--dim) }
.legend span::before { content: ""; display: inline-block; width: 1rem; height: 2px; margin-right: 0.375rem; vertical-align: middle }
.key-mine::before { background: var(--bright); box-shadow: 0 0 6px var(--bright) }
.key-untouched::before { background: var(--untouched) }

/* Each label has no width, so that it's centered on its own hour. */
.hours { display: flex; justify-content: space-between; font: 0.6875rem var(--mono); color: var(--dim) }
.hours span { display: flex; justify-content: center; width: 0; white-space: nowrap }

.heading { display: grid; grid-template-columns: auto auto 1fr; align-content: center; align-items: baseline; gap: 0.125rem 0.375rem }
.heading h3 { margin: 0; font-size: 0.875rem; color: var(--tint) }
.heading .figure { grid-column: 3; text-align: right }
.detail { grid-column: 1 / -1; font-size: 0.75rem; color: var(--dim) }

.plot {
  position: relative;
  contain: layout size;
  cursor: pointer;
  background: linear-gradient(90deg, var(--rule) 1px, transparent 0) 0 0 / 12.5% 100%;
  box-shadow: 1px 0 var(--rule);
}

.playhead { position: absolute; inset-block: -1px 0; width: 1px; background: #e2edf899; box-shadow: 0 0 8px #9fd8ff; pointer-events: none }
.scale { position: absolute; top: 1px; left: calc(100% + 0.375rem); font: 0.625rem var(--mono); color: var(--dim); white-space: nowrap; cursor: default }

.rare .heading { grid-template-columns: 1fr auto; align-items: center }
.rare { min-height: 4.125rem }
.rare .plot { min-height: 4rem; cursor: auto }

@media (max-width: 44rem) {
  .lanes { padding-right: 2rem }
  .axis, .lane { grid-template-columns: minmax(0, 1fr); row-gap: 0.375rem; padding-block: 0.375rem }
  .lane { flex: none }
  .hours span:nth-child(even) { visibility: hidden }
  .plot { height: 3.5rem }
}
