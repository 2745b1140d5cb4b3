.transport { --tint: var(--bright); display: grid; grid-template-columns: minmax(0, 1fr); align-content: center; gap: 0.5rem }
.controls { display: flex; align-items: center; gap: 0.125rem }

#clock { margin: 0 auto 0 0; font: 600 1.625rem var(--mono); text-shadow: 0 0 14px #9fd8ff77 }
#play { width: 5.5rem }

/* These are wider for a finger, and give up what the panel hasn't room for. */
.icon { flex-shrink: 1; min-width: 0 }

@media (max-width: 44rem) {
  #clock { font-size: 1.25rem }
}

@media (max-width: 23rem) {
  .transport { padding-inline: 0.5rem }
  #play { width: 5rem; padding-inline: 0 }
}
