.summary { display: grid; gap: 0.4rem; }
h2 { margin: 0; color: #ffdf94; font: italic 1.25rem/1.2 Georgia, serif; font-variant-numeric: lining-nums; }
[role=img] { color: #ffdf94; }
button { min-height: 2.75rem; pointer-events: auto; }
