@import "stet/look";

@palette { color: #0f766e; gray: neutral }

:root {
  --font-mono: ui-monospace, "SF Mono", Menlo, Consolas, "Liberation Mono", monospace;
  --chosen: #5eead4;
  --to-buy: #fbbf24;
}

.form-dialog { width: min(34rem, 100vw - 2rem); max-width: none }
.form-dialog h2 { overflow-wrap: anywhere }

/* Fields side by side, which wrap when there's no room. */
.fields { display: flex; flex-wrap: wrap; align-items: start; gap: 0.75rem }
.fields > label { flex: 1 1 8rem; min-width: 0; margin: 0 }
.fields :is(input, select) { width: 100%; min-width: 0 }
