svg { display: block; width: 100% }

.body { fill: #566070 }
.hot { fill: #a8583a }
.chosen { stroke: var(--chosen); stroke-width: 2 }
.balance { fill: #fff; stroke: #fff }

@media (prefers-reduced-motion: no-preference) {
  .body, .balance { transition: translate 160ms ease-out }
}
