.workbench {
  display: grid;
  grid-template: "drawings verdict" auto "drawings details" 1fr / minmax(0, 1fr) 21.5rem;
  gap: 0.75rem 1rem;
  align-items: start;
}

.drawings { grid-area: drawings }
.verdict { grid-area: verdict; --gap: 0.75rem; padding: 1rem }
.details { grid-area: details; --gap: 0.75rem }

.primary { min-height: 2.5rem; width: 100% }
progress { width: 6rem }

.guide { margin: 0.25rem 0; padding: 0 1rem 0 2rem; color: var(--muted-foreground) }
.guide li + li { margin-top: 0.6rem }
.guide strong { color: var(--foreground) }

.invitation {
  display: flex;
  align-items: center;
  justify-content: space-between;
  margin: 0;
  padding: 0.6rem 1rem;
  border-radius: var(--radius);
  background: var(--muted);
}

@media (min-width: 1001px) {
  .drawings { position: sticky; top: 0.5rem }
}

@media (max-width: 1000px) {
  .workbench { grid-template: "verdict" "drawings" "details" / minmax(0, 1fr) }
}
