/* The pointer passes through all of this to the sea. */
header, footer {
  position: fixed;
  inset-inline: 0;
  display: flex;
  padding: 1.1rem 1.5rem;
  color: #eaf8f8;
  text-shadow: 0 1px 6px #011820;
  font-variant-numeric: tabular-nums;
  pointer-events: none;
  user-select: none;
}

header { top: 0; flex-wrap: wrap; justify-content: space-between; gap: 0.4rem 2rem; }
h1 { margin: 0; font: italic 1.6rem/1.2 Georgia, serif; }
dl { display: flex; gap: 1.6rem; margin: 0; }
dl > div { display: block; }
dt, label { color: #b5dfe2; font-size: 0.68rem; letter-spacing: 0.1em; text-transform: uppercase; }
dd { margin: 0; font-size: 1.2rem; }

footer { bottom: 0; flex-direction: column; align-items: start; gap: 0.45rem; }
p { margin: 0; }
.tally b { font: 2rem/1 Georgia, serif; font-variant-numeric: lining-nums tabular-nums; }
.caught b { color: #ffdf94; font-size: 3.6rem; }

label { display: flex; align-items: center; gap: 0.8rem; }
progress { appearance: none; width: min(20rem, 50vw); height: 6px; border: 0; border-radius: 3px; background: #ffffff26; }
progress::-webkit-progress-bar { background: none; }
progress::-webkit-progress-value { background: #9cf0ea; transition: width 0.25s; }
progress::-moz-progress-bar { background: #9cf0ea; }

.report p { color: #ffdf94; }
h2 { margin: 0; color: #ffdf94; font: italic 1.1rem/1.3 Georgia, serif; font-variant-numeric: lining-nums; }
button { pointer-events: auto; text-shadow: none; }
