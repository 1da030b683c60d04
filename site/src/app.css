.app { max-width: 96rem; margin: 0 auto; padding: 0 1rem 1rem }

header { display: flex; flex-wrap: wrap; align-items: center; gap: 0.25rem 2rem; padding: 0.6rem 0 }
h1 { display: flex; align-items: center; gap: 0.5rem; margin: 0; font-size: 1.1rem }
h1 :global(svg) { color: var(--primary-text) }
.tools { display: flex; margin-inline-start: auto }

header :global([role="tablist"]) { margin: 0; border: 0; box-shadow: none }
main :global([role="tabpanel"]) { margin: 0; padding: 0 }

@media (max-width: 1000px) {
  header { column-gap: 0.5rem }
  header :global([role="tablist"]) { order: 1; width: 100%; flex-wrap: wrap; row-gap: 0 }
}

@media print {
  header { display: none }
}
