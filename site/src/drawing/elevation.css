svg { display: block; width: 100%; user-select: none }

.steel { fill: #30353d; stroke: #4a515c }
.bay { fill: #0c0e11 }
.rule { stroke: #ffffff12 }
.unit { font: 10px var(--font-mono); fill: #aab2bd; text-anchor: middle }

.cable { pointer-events: none }
.cable path { fill: none }
.shadow { stroke: #0b0d10; stroke-width: 4.2 }
.jacket { stroke: currentColor; stroke-width: 2.4 }
.to-buy .jacket { stroke-dasharray: 6 4 }
.plug { fill: currentColor; stroke: #0b0d10 }

@media (prefers-reduced-motion: no-preference) {
  .piece { transition: translate 160ms ease-out }
}
