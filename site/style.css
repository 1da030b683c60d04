@import "stet/look";

@palette { color: #0f766e; gray: neutral }

:root {
  --font-mono: ui-monospace, "SF Mono", Menlo, Consolas, "Liberation Mono", monospace;
  --chosen: #5eead4;
  --to-buy: #fbbf24;
}
