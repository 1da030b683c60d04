.inspector { --gap: 0.6rem; padding: 0.75rem 1rem 1rem; overflow-wrap: anywhere }

header { display: flex; align-items: center; gap: 0.25rem; margin: 0 }
h2 { flex: 1; margin: 0; font-size: 1.1rem }
.facts { margin: -0.4rem 0 0; font-size: 0.8rem }
.controls { --gap: 0.4rem }
.plug { display: flex; align-items: center; gap: 0.75rem; white-space: nowrap }
.plug select { flex: 1; min-width: 0 }

.cable-row {
  display: flex;
  flex-wrap: wrap;
  justify-content: space-between;
  gap: 0 0.5rem;
  padding-left: 0.6rem;
  border-left: 4px solid;
  font-size: 0.82rem;
}

.cable-row small { flex-basis: 100%; font-size: 0.75rem }
.to-buy { border-left-style: dashed }
.to-buy span { color: light-dark(#b45309, var(--to-buy)); font-weight: 600 }

/* Where it would be far below the drawings, it stays in view instead. */
@media screen and (max-width: 1000px) {
  .inspector {
    position: fixed;
    inset: auto 0.5rem 0.5rem;
    max-height: 36dvh;
    overflow-y: auto;
    box-shadow: 0 0 1.5rem #0008;
  }
}
