.transport { --tint: var(--bright); display: grid; align-content: center; gap: 0.5rem }
.controls { display: flex; align-items: center; gap: 0.125rem }

#clock { margin: 0 auto 0 0; font: 600 1.625rem var(--mono); text-shadow: 0 0 14px #9fd8ff77 }
#play { width: 5.5rem }

@media (max-width: 44rem) {
  #clock { font-size: 1.25rem }
}
