.picker { display: grid; grid-template-columns: auto 1fr; align-items: center; gap: 0.5rem }

.left-on { padding: 0 0.25rem; border-radius: 3px; background: var(--wary); color: var(--room); font-size: 0.6875rem; font-weight: 700; white-space: nowrap }

.flag { --fill: var(--tint); position: absolute; inset-block: 0; width: 1.875rem; pointer-events: none }
.flag.ahead { --fill: color-mix(in srgb, var(--tint) 60%, var(--panel)) }
.flag::before { content: ""; position: absolute; inset-block: 0; border-left: 1px dashed color-mix(in srgb, var(--fill) 60%, transparent) }

/* Labels lie over every flag's line. One that hasn't room for all of its width gets none, since
   "1:20" cut short would read "1:2". */
.flag span {
  position: absolute;
  z-index: 1;
  width: 1.75rem;
  max-width: calc((100% - 1.8125rem) * 9999);
  overflow: hidden;
  border-radius: 0 3px 3px 0;
  background: var(--fill);
  color: var(--room);
  font: 700 0.625rem/0.75rem var(--mono);
  text-align: center;
}
