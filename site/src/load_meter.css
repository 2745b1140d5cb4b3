section { display: grid; align-content: center; gap: 0.5rem }

.strain-idle { --tone: var(--dim) }
.strain-healthy { --tone: var(--good) }
.strain-tight { --tone: var(--wary) }
.strain-overloaded { --tone: var(--bad) }

.bar { position: relative; display: flex; height: 0.75rem; background: var(--well) }
.share { background: var(--tint); box-shadow: inset -1px 0 var(--panel); transition: width 0.15s }

/* Whatever lies past the readout's limit is hatched over. */
.limit {
  position: absolute;
  inset: -4px 0;
  border-left: 2px solid var(--bright);
  background: repeating-linear-gradient(135deg, #0a1018e0 0 3px, #0a101860 3px 6px);
}

.advice { margin: 0; font-size: 0.8125rem; color: var(--tone) }
