main { display: grid; grid-template-columns: minmax(0, 1fr); gap: var(--gutter); max-width: 104rem; margin: 0 auto; padding: 0.75rem 1rem 1.5rem; background: none }

.desk { display: grid; grid-template-columns: 23rem minmax(0, 1fr) 20.5rem; gap: var(--gutter) }
.wall { display: grid; grid-template-columns: minmax(0, 1fr) 20.5rem; gap: var(--gutter) }
.logs { display: grid; grid-template-columns: repeat(auto-fit, minmax(18rem, 1fr)); gap: var(--gutter) }
aside { display: flex; flex-direction: column; gap: var(--gutter) }

@media (max-width: 72rem) {
  .desk { grid-template-columns: 23rem minmax(0, 1fr) }
  .desk :global(#notice) { grid-column: 1 / -1; order: 1; min-height: 5.5rem }
  .wall { grid-template-columns: minmax(0, 1fr) }
  aside { display: grid; grid-template-columns: repeat(auto-fit, minmax(18rem, 1fr)); align-items: start }
}

@media (max-width: 44rem) {
  main { padding-inline: 0.5rem }
  .desk { grid-template-columns: minmax(0, 1fr) }
}
