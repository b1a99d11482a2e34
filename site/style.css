@import "stet/look";
@palette { color: #4fc3d4 }

html, body { margin: 0; height: 100%; overflow: hidden; background: #04202b; }
canvas { position: fixed; inset: 0; width: 100%; height: 100%; touch-action: none; cursor: crosshair; }
.alert { position: fixed; margin: 1rem; }

/* The final table lies straight on its panel, in rows that are low enough for a phone. */
.summary .catches, .summary .catches :is(table, thead, tr, th, td) { border: 0; background: none; box-shadow: none; }
.summary .catches :is(tr, th, td) { height: auto; }
.summary .catches :is(th, td) { padding: 0.1rem 0.35rem; color: inherit; }
