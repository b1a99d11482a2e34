/* The pointer passes through all of this to the sea, but for the buttons. */
header, footer {
  --edge: 0.9rem;
  position: fixed;
  color: #eaf8f8;
  font-variant-numeric: tabular-nums;
  pointer-events: none;
  user-select: none;
}

/* Words lie on panels that are dark enough to read them against a white gull. */
h1, .trip, .figures, footer { padding: 0.45rem 0.75rem; border-radius: 0.6rem; background: #011820c8; }

header {
  inset: var(--edge) var(--edge) auto;
  display: grid;
  grid-template-columns: 1fr auto auto;
  place-items: start;
  gap: 0.5rem;
}

h1 { margin: 0; font: italic 1.6rem/1.2 Georgia, serif; white-space: nowrap; }
h2 { margin: 0; color: #ffdf94; font: italic 1.1rem/1.3 Georgia, serif; font-variant-numeric: lining-nums; }
dl { display: flex; gap: 1.4rem; margin: 0; }
dl > div { display: block; }
dt, label { color: #b5dfe2; font-size: 0.68rem; letter-spacing: 0.1em; text-transform: uppercase; white-space: nowrap; }
dd { margin: 0; font-size: 1.2rem; }

button { min-height: 2.75rem; border-color: #4fc3d4; background: #06323f; color: inherit; pointer-events: auto; }
button[aria-disabled=true] { border-color: transparent; color: #8fb0b4; opacity: 1; }

footer { inset: auto auto var(--edge) var(--edge); display: grid; gap: 0.35rem; }
footer > div:empty { position: absolute; }
p { margin: 0; }
.tally b { font: 2rem/1 Georgia, serif; font-variant-numeric: lining-nums tabular-nums; }
.caught b { color: #ffdf94; font-size: 3.6rem; }
.report p { color: #ffdf94; }

label { display: flex; align-items: center; gap: 0.8rem; }
progress { appearance: none; width: min(18rem, 50vw); height: 6px; border: 0; border-radius: 3px; background: #ffffff26; }
progress::-webkit-progress-bar { background: none; }
progress::-webkit-progress-value { background: #9cf0ea; transition: width 0.25s; }
progress::-moz-progress-bar { background: #9cf0ea; }

/* On a phone the words are packed close to the edges, where the school doesn't go. */
@media (max-width: 52rem), (max-height: 30rem) {
  header, footer { --edge: 0.35rem; gap: 0.25rem; font-size: 0.8rem; line-height: 1.25; }
  h1, .trip, .figures, footer { padding: 0.3rem 0.6rem; }
  h1 { font-size: 1.3rem; }
  h2 { font-size: 1rem; line-height: 1.2; }
  dl { gap: 0.9rem; }
  dt { letter-spacing: 0.04em; }
  dd { font-size: 1rem; }
  .tally b, .caught b { font-size: 1.6rem; }
}

@media (max-width: 40rem) {
  header { grid-template-columns: 1fr auto; }
  .figures { grid-area: 2 / 1 / auto / -1; justify-self: stretch; justify-content: space-between; gap: 0.4rem; }
  footer { right: var(--edge); }
  .report { display: flex; align-items: center; gap: 0.9rem; }
}

/* On a small phone on its side, the final table needs the height. So the figures go back beside the
   title, and then the report goes beside the table. */
@media (orientation: landscape) and (min-width: 35rem) and (max-width: 40rem) {
  .with-table .figures { grid-area: auto; gap: 0.9rem; }
}

@media (orientation: landscape) and (min-width: 35rem) and (max-height: 20.5rem) {
  footer.with-table { right: auto; display: flex; flex-direction: row-reverse; gap: 0.9rem; }
  .with-table .report { display: block; }
}
