ul { margin: 0; padding: 0; list-style: none; font: 0.75rem/1.25rem var(--mono); text-align: right }
li { margin: 0; color: var(--tint) }

.sealed {
  position: absolute;
  inset: 0;
  display: flex;
  align-items: center;
  justify-content: center;
  gap: 0.5rem;
  margin: 0;
  padding-inline: 0.75rem;
  background: repeating-linear-gradient(135deg, var(--panel) 0 6px, #0f1722 6px 12px);
  color: var(--dim);
  font-size: 0.8125rem;
}

.mark { position: absolute; top: 50%; width: 14px; height: 1.25rem; min-height: 0; margin: -0.625rem -7px; padding: 0; cursor: pointer; transition: top 0.4s }
.mark.tint-recorded { top: calc(50% - 1.25rem) }
.mark.tint-lost { top: calc(50% + 1.25rem) }

.mark::before {
  content: "";
  position: absolute;
  z-index: 1;
  inset: calc(50% - 4px);
  rotate: 45deg;
  background: var(--tint);
  box-shadow: 0 0 0 1px var(--panel), 0 0 9px var(--tint);
  pointer-events: none;
}

/* Marks overlap, so this lifts each one's middle above the others' clear edges. A z-index or a
   transform on the mark itself would undo that, and give a click on one diamond to the next. */
.mark::after { content: ""; position: absolute; z-index: 1; inset: 0 3px }

.mark:hover::before, .mark[aria-pressed="true"]::before { outline: 1.5px solid var(--bright); outline-offset: 2px }

@media (prefers-reduced-motion: reduce) {
  .mark { transition: none }
}
