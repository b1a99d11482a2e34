/* This lies in the overlay's footer, and takes its gold, its heading and its buttons from there. */
.summary { display: grid; gap: 0.4rem; }
h2 { font-size: 1.25rem; line-height: 1.2; }
[role=img] { color: var(--gold); }

/* The table lies straight on its panel, in rows that are low enough for a phone. */
table, thead, tr, th, td { margin: 0; border: 0; background: none; }
th, td { height: auto; padding: 0.1rem 0.35rem; color: inherit; }
