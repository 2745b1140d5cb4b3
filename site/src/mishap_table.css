.lapse { color: var(--wary); white-space: normal }
