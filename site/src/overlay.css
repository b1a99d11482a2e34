/* The pointer passes through all of this to the sea, but for the buttons. */
header, footer {
  --edge: 0.9rem;
  --gold: #ffdf94;
  position: fixed;
  color: #eaf8f8;
  font-variant-numeric: tabular-nums;
  pointer-events: none;
  user-select: none;
}

/* These two reach the final table's heading and buttons as well. */
:where(header, footer) :global(h2) { margin: 0; color: var(--gold); font-family: Georgia, serif; font-style: italic; font-weight: normal; font-variant-numeric: lining-nums; }
:where(header, footer) :global(button) { min-height: 2.75rem; pointer-events: auto; }

/* Words lie on panels that are dark enough to read them against a white gull. */
h1, .trip, .figures, footer { padding: 0.45rem 0.75rem; border-radius: 0.6rem; background: #011820c8; }

header {
  inset: var(--edge) var(--edge) auto;
  display: grid;
  grid-template-columns: 1fr auto auto;
  place-items: start;
  gap: 0.5rem;
}

h1 { margin: 0; font: italic 1.6rem/1.2 Georgia, serif; white-space: nowrap; }
h2 { font-size: 1.1rem; line-height: 1.3; }
dl { display: flex; gap: 1.4rem; margin: 0; }
dl > div { display: block; }
dt, label { color: #b5dfe2; font-size: 0.68rem; letter-spacing: 0.1em; text-transform: uppercase; white-space: nowrap; }
dd { margin: 0; font-size: 1.2rem; }

button { border-color: #4fc3d4; background: #06323f; color: inherit; }
button[aria-disabled=true] { border-color: transparent; color: #8fb0b4; opacity: 1; }

footer { inset: auto auto var(--edge) var(--edge); display: grid; gap: 0.35rem; }
footer > div:empty { position: absolute; }
p { margin: 0; }
.tally b { font: 2rem/1 Georgia, serif; font-variant-numeric: lining-nums tabular-nums; }
.caught b { color: var(--gold); font-size: 3.6rem; }
.report p { color: var(--gold); }

label { display: flex; align-items: center; gap: 0.8rem; }
progress { appearance: none; width: min(18rem, 50vw); height: 6px; border: 0; border-radius: 3px; background: #ffffff26; }
progress::-webkit-progress-bar { background: none; }
progress::-webkit-progress-value { background: #9cf0ea; transition: width 0.25s; }
progress::-moz-progress-bar { background: #9cf0ea; }

/* On a phone the words are packed close to the edges, where the school doesn't go. */
@media (max-width: 52rem), (max-height: 30rem) {
  header, footer { --edge: 0.35rem; gap: 0.25rem; font-size: 0.8rem; line-height: 1.25; }
  h1, .trip, .figures, footer { padding: 0.3rem 0.6rem; }
  h1 { font-size: 1.3rem; }
  h2 { font-size: 1rem; line-height: 1.2; }
  dl { gap: 0.9rem; }
  dt { letter-spacing: 0.04em; }
  dd { font-size: 1rem; }
  .tally b, .caught b { font-size: 1.6rem; }
}

/* A narrow window has room for only two things in the header's first row. */
@media (max-width: 40rem) {
  header { grid-template-columns: 1fr auto; }
  .figures { justify-self: stretch; justify-content: space-between; }
}

/* While playing, a narrow window gives the figures and the footer its whole width. */
@media (max-width: 40rem) {
  .playing .figures { grid-area: 2 / 1 / auto / -1; gap: 0.4rem; }
  .playing footer { right: var(--edge); }
  .playing .report { display: flex; align-items: center; gap: 0.9rem; }
}

/* At the final table it does so only if there's height to spare. On a small phone on its side, the
   figures stay beside the title, and on the lowest the report goes beside the table. */
@media (width < 35rem), (max-width: 40rem) and (orientation: portrait) {
  .at-table .figures { grid-area: 2 / 1 / auto / -1; gap: 0.4rem; }
}

@media (width < 35rem), (max-width: 40rem) and (height > 20.5rem) {
  .at-table footer { right: var(--edge); }
  .at-table .report { display: flex; align-items: center; gap: 0.9rem; }
}

@media (min-width: 35rem) and (max-height: 20.5rem) {
  .at-table footer { display: flex; flex-direction: row-reverse; gap: 0.9rem; }
}
