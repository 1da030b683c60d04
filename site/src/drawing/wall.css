.wall {
  padding: 0.75rem;
  border-radius: 12px;
  color: #d5dae1;
  background: radial-gradient(ellipse 80% 70% at 45% 0, #454b54, #22262c);
  print-color-adjust: exact;
}

/* Each figure grows by its drawing's width, so that they're all at one scale. */
.views { display: flex; justify-content: center }
figure { flex: 464 1 0; min-width: 0; margin: 0 }

figcaption {
  margin: 0 0 0.25rem;
  color: inherit;
  font: 600 0.75rem var(--font-mono);
  letter-spacing: 0.15em;
  text-align: center;
  text-transform: uppercase;
}

@media screen and (max-width: 700px) {
  .views { flex-direction: column; gap: 1rem }
  figure { flex: none }
}
