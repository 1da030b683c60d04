.circuits {
  display: grid;
  grid-template-columns: repeat(auto-fill, minmax(min(22rem, 100%), 1fr));
  align-items: start;
  gap: 1rem;
}

.line { display: flex; align-items: start; overflow-wrap: anywhere }
.line > div { flex: 1; min-width: 0; margin-inline-end: 0.75rem }
.strip { padding-top: 1rem; border-top: 1px solid var(--border) }
.chained { margin-inline-start: 1.25rem }
.badge { margin: 0.4rem 0.4rem 0 0; white-space: normal }
p { margin: 0 }
