main, .desk, .wall, .logs { display: grid; gap: var(--gutter) }

main {
  --side-width: 20.5rem;
  grid-template-columns: minmax(0, 1fr);
  max-width: 110rem;
  margin: 0 auto;
  padding: 0.75rem 1rem 1.5rem;
  background: none;
}

.desk { grid-template-columns: 23rem minmax(0, 1fr) var(--side-width) }
.logs { grid-template-columns: repeat(auto-fit, minmax(18rem, 1fr)) }
aside { display: flex; flex-direction: column; gap: var(--gutter) }

/* The traces take whatever the title and the desk leave of the window. */
.wall {
  grid-template-columns: minmax(0, 1fr) var(--side-width);
  min-height: min(100dvh - 11rem, 58rem);
}

@media (max-width: 72rem) {
  .desk { grid-template-columns: 23rem minmax(0, 1fr) }
  .desk :global(#notice) { grid-column: 1 / -1; order: 1; min-height: 5.5rem }
  .wall { grid-template-columns: minmax(0, 1fr) }
  aside { display: grid; grid-template-columns: 1fr 1fr }
  aside :global(#display) { grid-row: span 2 }
}

/* A phone scrolls through the traces, with the clock held above them and the load below. */
@media (max-width: 44rem) {
  main { display: flex; flex-direction: column; padding-inline: 0.5rem }
  .desk, .wall { display: contents }
  .desk :global(#notice) { order: 0; scroll-margin-block: 8rem }
  .desk :global(#load), aside, main :global(#debrief), .logs { order: 1 }
  aside { display: flex }
}

@media (max-width: 44rem) and (min-height: 34rem) {
  .desk :global(.transport) { position: sticky; z-index: 2; top: 0 }
  .desk :global(#load) { position: sticky; z-index: 2; bottom: 0 }

  /* Turning a table's page scrolls to its first row, which mustn't end up under the clock. */
  main :global(#debrief [id]) { scroll-margin-top: 8rem }
}
