svg {
  position: absolute;
  inset: var(--trace-margin) 0;
  width: 100%;
  height: calc(100% - 2 * var(--trace-margin));
  overflow: visible;
}

polyline { fill: none; stroke-linejoin: round; vector-effect: non-scaling-stroke }

.untouched { stroke: var(--untouched); stroke-width: 1 }
.ahead { stroke: var(--tint); stroke-width: 1; stroke-opacity: 0.55 }
.wash { fill: var(--tint); fill-opacity: 0.09 }
.glow { stroke: var(--tint); stroke-width: 5; stroke-opacity: 0.16 }
.mine { stroke: var(--tint); stroke-width: 1.3 }
