.summary { display: grid; gap: 0.4rem; }
h2 { margin: 0; color: #ffdf94; font: italic 1.25rem/1.2 Georgia, serif; font-variant-numeric: lining-nums; }
[role=img] { color: #ffdf94; }
button { min-height: 2.75rem; pointer-events: auto; }

/* The table lies straight on its panel, in rows that are low enough for a phone. */
table, thead, tr, th, td { margin: 0; border: 0; background: none; }
th, td { height: auto; padding: 0.1rem 0.35rem; color: inherit; }
