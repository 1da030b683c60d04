@import "stet/look";

@palette { color: #0f766e; gray: neutral }

:root {
  --font-mono: ui-monospace, "SF Mono", Menlo, Consolas, "Liberation Mono", monospace;
  --chosen: #5eead4;
  --to-buy: #fbbf24;
}

.form-dialog { width: min(34rem, 100vw - 2rem); max-width: none }

/* These may quote a name that's too long for a line. */
.form-dialog :is(h2, .alert), .toast { overflow-wrap: anywhere }

/* Fields side by side, which wrap when there's no room. */
.fields { display: flex; flex-wrap: wrap; align-items: start; gap: 0.75rem }
.fields > label { flex: 1 1 8rem; min-width: 0; margin: 0 }
.fields :is(input, select) { width: 100%; min-width: 0 }

/* A heading with its buttons, and then a list. */
.sheet { display: grid; grid-template-columns: minmax(0, 1fr); gap: 1rem; max-width: 64rem; margin: 1.25rem auto 2.5rem }
.sheet > header { display: flex; flex-wrap: wrap; align-items: center; gap: 0.5rem }
.sheet hgroup { flex: 1 1 20rem }
.sheet hgroup > * { margin: 0 }
.sheet hgroup h2 { font-size: 1.35rem }
.sheet hgroup p { max-width: 42rem; color: var(--muted-foreground) }

/* Columns take the width of what they hold, and a long name breaks, so a row's buttons stay in view.
   A data table that isn't paged would otherwise set least widths, and scroll sideways. */
.sheet table { table-layout: auto; min-width: 0 !important }
.sheet .wrap { overflow-wrap: anywhere }

.adding { flex-direction: row; align-items: end; max-width: none; padding: 1rem; border-radius: var(--radius); background: var(--muted) }
.adding > button { align-self: end }

.button-pair { display: inline-flex; gap: 0.25rem; vertical-align: middle }
.button-pair > button, .sheet td > button { margin-inline: 0 }
