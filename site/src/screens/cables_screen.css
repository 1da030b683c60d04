.swatch {
  display: inline-block;
  width: 1.75rem;
  height: 0.5rem;
  margin-inline-end: 0.5rem;
  border: 1px solid #0004;
  border-radius: 0.25rem;
}
