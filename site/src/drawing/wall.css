.wall {
  padding: 0.75rem;
  border-radius: 12px;
  color: #d5dae1;
  background: radial-gradient(ellipse 80% 70% at 45% 0, #454b54, #22262c);
  print-color-adjust: exact;
}

/* Each figure grows by its drawing's width, so that they're all at one scale. */
.views { display: flex; justify-content: center }
figure { flex: 464 1 0; min-width: 0; margin: 0 }
figure.side { flex-grow: 150 }

figcaption {
  margin: 0 0 0.25rem;
  color: inherit;
  font: 600 0.75rem var(--font-mono);
  letter-spacing: 0.15em;
  text-align: center;
  text-transform: uppercase;
}

.legend {
  display: flex;
  flex-wrap: wrap;
  justify-content: center;
  gap: 0.25rem 1.25rem;
  margin: 0.5rem 0 0;
  padding: 0;
  font-size: 0.8rem;
}

.legend li { display: flex; align-items: center; gap: 0.4rem; margin: 0 }
.legend li::before { content: ""; width: 1.25rem }
.owned::before { border-top: 3px solid #4f9cff }
.to-buy::before { border-top: 3px dashed var(--to-buy) }
.hot::before { border-top: 3px solid #fb7141 }
.balance::before { border-top: 1px dashed #fff }
.legend .bolted::before { flex: none; width: 0.6rem; height: 0.6rem; border-radius: 50%; background: #e8c15a }

@media screen and (max-width: 700px) {
  .views { flex-direction: column; gap: 1rem }
  figure { flex: none }
  figure.side { flex: none; align-self: center; width: 33% }
}
