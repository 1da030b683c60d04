svg { display: block; width: 100%; user-select: none }

.steel { fill: #30353d; stroke: #4a515c }
.bay { fill: #0c0e11 }
.rule { stroke: #ffffff12 }
.unit { font: 10px var(--font-mono); fill: #aab2bd; text-anchor: middle }

@media (prefers-reduced-motion: no-preference) {
  .piece { transition: translate 160ms ease-out }
}
