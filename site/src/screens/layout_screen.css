.workbench { display: flex; flex-direction: row-reverse; align-items: start; gap: 1rem }
.drawings { flex: 1; min-width: 0 }
.verdict { --gap: 0.75rem; padding: 1rem }
.details { --gap: 0.75rem; margin-top: 0.75rem }

/* It stays in view beside a rack that's taller than the window. */
.sidebar { position: sticky; top: 0.5rem; width: 21.5rem; height: calc(100dvh - 4.75rem); overflow-y: auto }

.primary { min-height: 2.5rem; width: 100% }
progress { width: 6rem }

.unwanted { display: none }
.guide { margin: 0.25rem 0; padding: 0 1rem 0 2rem; color: var(--muted-foreground) }
.guide li + li { margin-top: 0.6rem }
.guide strong { color: var(--foreground) }

.invitation {
  display: flex;
  align-items: center;
  justify-content: space-between;
  margin: 0;
  padding: 0.6rem 1rem;
  border-radius: var(--radius);
  background: var(--muted);
}

@media (max-width: 1000px) {
  .workbench { flex-direction: column; align-items: stretch }
  .sidebar { display: contents }
  .details { order: 1; margin: 0 }
}

@media screen and (max-width: 1000px) {
  .dragging :is(.verdict, .details) { overflow-y: clip }

  /* The chosen device's details float here, so the guide keeps its room. */
  .unwanted { display: flex; visibility: hidden }
}
