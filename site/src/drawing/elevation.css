svg { display: block; width: 100%; user-select: none }
.draggable { touch-action: none }

.steel { fill: #30353d; stroke: #4a515c }
.bay { fill: #0c0e11 }
.rule { stroke: #ffffff12 }
.unit { font: 11.5px var(--font-mono); fill: #aab2bd; text-anchor: middle }

.piece { cursor: grab; outline: none }
.piece.bolted { cursor: pointer }
.ring { fill: none; stroke-width: 2 }
.piece:hover .ring { stroke: #ffffff80 }
.piece[aria-pressed="true"] .ring { stroke: var(--chosen) }
.piece:focus-visible .ring { stroke: #fff }
.refused { fill: #ef444455; stroke: #f87171; stroke-width: 2; pointer-events: none }

.faded { opacity: 0.18 }
.cable { pointer-events: none }
.cable path { fill: none }
.shadow { stroke: #0b0d10; stroke-width: 4.2 }
.jacket { stroke: currentColor; stroke-width: 2.4 }
.to-buy .jacket { stroke-dasharray: 6 4 }
.plug { fill: currentColor; stroke: #0b0d10 }

@media (prefers-reduced-motion: no-preference) {
  .piece { transition: translate 160ms ease-out }
}
