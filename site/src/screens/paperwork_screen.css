.purchases { display: grid; gap: 0.6rem; margin: 0; padding: 0; list-style: none; font-size: 1.05rem }

/* A box to tick with a pencil. */
.purchases li::before {
  content: "";
  display: inline-block;
  width: 0.8rem;
  height: 0.8rem;
  margin-inline-end: 0.6rem;
  border: 1.5px solid var(--muted-foreground);
}

.labels { display: grid; grid-template-columns: repeat(auto-fill, minmax(min(20rem, 100%), 1fr)); gap: 1rem 1.25rem }

figure { display: grid; grid-template: auto 1fr / 1fr 1fr; gap: 0.4rem; margin: 0; break-inside: avoid }
figcaption { grid-column: 1 / -1; margin: 0; font-size: 0.8rem }

.flag {
  display: grid;
  align-content: start;
  gap: 0.1rem;
  padding: 0.4rem 0.5rem;
  outline: 1px dashed #8b929c;
  border-top: 5px solid;
  background: #fffef8;
  color: #14171b;
  font-size: 0.7rem;
  overflow-wrap: anywhere;
  print-color-adjust: exact;
}

.flag strong { font: 700 0.8rem/1.5 var(--font-mono) }
.code { padding: 0.1rem 0.3rem; border-radius: 3px; background: #14171b; color: #fff }
.there { color: #4b5563 }

.steps { margin: 0; padding-inline-start: 2.5rem; overflow-wrap: anywhere }
.steps li { padding: 0.3rem 0; break-inside: avoid }
.steps span { display: block }

@media screen {
  .purchases li::before { width: 1.5rem; height: 0.3rem; border: 0; border-top: 3px dashed var(--to-buy); box-sizing: content-box }
}

@media print {
  button, label, .marking { display: none }
  .order { break-inside: avoid }
}
