.figures { display: flex; flex-wrap: wrap; justify-content: space-between; gap: 0.5rem; margin: 0 }
dt, dd { margin: 0; font-size: 0.8rem; color: var(--muted-foreground) }
dt + dd { font-size: 1.45rem; font-weight: 700; color: var(--foreground) }
.short dt + dd { color: light-dark(#b45309, var(--to-buy)) }

.circuit { display: grid; grid-template-columns: 1fr auto; gap: 0.25rem; overflow-wrap: anywhere }
.load { color: var(--muted-foreground); font-variant-numeric: tabular-nums }
.fill { height: 8px; background: currentColor }

.track {
  grid-column: 1 / -1;
  overflow: hidden;
  border-radius: 4px;
  background: color-mix(in srgb, currentColor 20%, transparent);
}

.alert { margin: 0; overflow-wrap: anywhere }
