dt, small, h2 {
  font-size: 0.68rem;
  letter-spacing: 0.12em;
  text-transform: uppercase;
  white-space: nowrap;
  color: var(--faded);
}

.scores { display: flex; gap: 1.5rem; margin: 0; text-align: center }
.scores div { min-width: 5.5rem }
.scores dd { margin: 0; font-size: 1.3rem; font-weight: 700; line-height: 1.15; font-variant-numeric: lining-nums tabular-nums }
.scores .low dd { color: #ff8f7a }

.controls {
  grid-area: controls;
  display: grid;
  grid-template-columns: minmax(0, 1fr) auto minmax(0, 1fr);
  align-items: center;
  gap: 1.25rem;
  padding: 0.25rem 1rem 1rem;
  user-select: none;
}

.controls p { position: relative; display: grid; margin: 0; font-size: 1.2rem; line-height: 1.25; white-space: nowrap }
.controls p:first-child { text-align: right; color: #ffa3c8 }
.controls p:last-child { color: var(--blue) }
.controls.good p:last-child, .controls.good p:last-child small { color: var(--gold) }

/* This sits above the other words, so that nothing moves as it comes and goes. */
#stake {
  position: absolute;
  bottom: 100%;
  display: flex;
  align-items: center;
  gap: 0.2em;
  padding: 0 0.5em 0 0.35em;
  border-radius: 1em;
  font-size: min(0.95rem, 4vw);
  line-height: 1.3;
  pointer-events: none;
}

#stake.grants { color: var(--night); background: var(--mint) }
#stake.spoils { color: white; background: #d01f3c }

#splash {
  height: 3.2rem;
  padding: 0 2.6rem;
  border: 0;
  border-radius: 2rem;
  font-size: 1.35rem;
  font-style: italic;
  font-weight: 700;
  color: var(--night);
  background: var(--rose);
  transition: none;
  touch-action: none; /* It pours as a finger lands, so no scroll may start from it. */
}

#splash:active { scale: 0.95 }
.good #splash { background: var(--gold); box-shadow: 0 0 1.5rem rgb(242 193 78 / 0.6) }

.verdict {
  grid-area: controls;
  display: grid;
  place-items: center;
  height: 4.45rem;
  margin: 0;
  font-size: clamp(1.1rem, 3vw, 1.7rem);
  font-style: italic;
  font-weight: 700;
  color: var(--gold);
}

.dance-card { position: relative; grid-area: side; padding: 1rem 1.25rem 1rem 0.5rem; overflow-y: auto }
.dance-card h2 { margin: 0 0 0.6rem }
.dance-card ul { display: grid; gap: 0.4rem; margin: 0.6rem 0 0; padding: 0; list-style: none }

.dance-card li {
  display: grid;
  grid-template-columns: auto 1fr;
  column-gap: 0.5rem;
  margin: 0;
  padding: 0.2rem 0.4rem;
  border-radius: 0.6rem;
  font-size: 0.9rem;
  line-height: 1.25;
  background: rgb(255 255 255 / 0.07);
}

/* A large party closes up, to leave room for the wishes. */
.guests:has(li:nth-child(9)) { gap: 0.15rem }
.guests:has(li:nth-child(9)) li { --portrait-size: 1.75rem; padding-block: 0.05rem; font-size: 0.75rem; line-height: 1.15 }

.dance-card span { font-style: italic; color: var(--faded) }
.dance-card .smitten { color: #ffa3c8 }
.dance-card .lovelorn { color: var(--blue) }
.dance-card .in-ring { background: rgb(242 193 78 / 0.18) }
.dance-card .in-ring span { color: var(--gold) }

@media (max-aspect-ratio: 1 / 1), (max-width: 57rem) and (height > 30rem) {
  .scores dd { font-size: 1.15rem }
  .controls { grid-template-columns: repeat(2, minmax(0, 1fr)); gap: 0.6rem 1rem }
  .controls p { font-size: clamp(0.85rem, 4vw, 1.2rem) }
  #splash { grid-area: 2 / 1 / 3 / 3; height: 3.8rem }
  .verdict { height: 7.8rem }

  .dance-card { padding: 0.25rem 0.75rem 1rem }
  .dance-card ul { grid-template-columns: repeat(auto-fill, minmax(10rem, 1fr)) }
  .dance-card li { --portrait-size: 2rem; font-size: 0.75rem; align-content: center }
}

@media (max-height: 30rem) and (min-aspect-ratio: 1001 / 1000) {
  .scores { gap: 0.75rem }
  .scores div { min-width: 4rem }
  .scores dd { font-size: 1rem }
  .controls { grid-template-columns: minmax(0, 1fr); align-content: center; padding: 0 0.75rem 0 0 }
  .controls p, .controls p:first-child { font-size: 1.05rem; text-align: center }
  #stake { left: 50%; translate: -50% }
  .verdict { height: auto; text-align: center }
  .dance-card { display: none }
}

/* Where the header is too narrow for them, the scores get a row of their own. */
@media (max-aspect-ratio: 1 / 1), (max-width: 57rem) and (height > 30rem), (max-width: 35rem) {
  .scores { order: 1; justify-content: space-between; gap: 0; width: 100% }
  .scores div { min-width: 0 }
  dt { font-size: 0.62rem; letter-spacing: 0.06em }
}
