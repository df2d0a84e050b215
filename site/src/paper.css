.paper {
  --ink: #2b2118;
  --newsprint: #f4ead3;
  --rosette-color: #a86f00;
  --portrait-ground: #dccba5;
  --portrait-size: 2.5rem;
  width: min(62rem, 100vw - 1rem);
  max-width: none;
  max-height: calc(100dvh - 1.5rem);
  padding: 0;
  border: 0;
  border-radius: 0.2rem;
  color: var(--ink);
  background: var(--newsprint);
}

@media (prefers-reduced-motion: no-preference) {
  .paper { animation: arrive 0.6s ease-out }
}

@keyframes arrive {
  from { transform: scale(0.1) rotate(-200deg) }
}

article {
  display: grid;
  grid-template-columns: 2fr 3fr;
  gap: 0 1.5rem;
  margin: 0;
  padding: 1rem 1.75rem;
}

p { margin: 0 }
header { grid-column: 1 / -1; text-align: center }
.masthead { font-size: clamp(1.8rem, 6vw, 2.8rem); font-style: italic; font-weight: 700; line-height: 1.2 }

.dateline {
  display: flex;
  justify-content: space-between;
  padding: 0.15rem 0;
  border-top: 4px double;
  border-bottom: 1px solid;
  font-size: 0.7rem;
  letter-spacing: 0.1em;
  text-transform: uppercase;
}

h2 {
  margin: 0.7rem 0 0.9rem;
  outline: 0;
  font-size: clamp(1.4rem, 4vw, 2.3rem);
  line-height: 1.05;
  text-transform: uppercase;
  text-wrap: balance;
}

.lead { display: grid; align-content: start; gap: 0.7rem; line-height: 1.35 }
.lead canvas { width: 100%; background: #3a3028; filter: sepia(0.8) contrast(1.1) brightness(1.15) }
#opening::first-letter { float: left; padding-right: 0.25rem; font-size: 2.9rem; font-weight: 700; line-height: 0.9 }

.review { display: flex; align-items: center; gap: 0.7rem; padding-top: 0.5rem; border-top: 1px solid; font-size: 1.4rem }
#review { font-size: 0.9rem; font-style: italic }

.society { padding-left: 1.5rem; border-left: 1px solid }
.hostess { display: flex; align-items: center; gap: 0.5rem; font-size: 1.4rem }
#hostess { font-size: 1rem; line-height: 1.25 }
.reports { margin: 0.4rem 0 0.8rem; padding: 0 0 0.5rem 1.1rem; border-bottom: 1px solid; font-size: 0.86rem; line-height: 1.25 }
.reports li { margin: 0 0 0.2rem }

.farewell { grid-column: 1 / -1; margin-bottom: 1rem; padding: 0.7rem 1.25rem; border: 4px double; text-align: center; line-height: 1.35; background: #f3dc9d }
.farewell h3 { margin: 0 0 0.3rem; font-size: clamp(1.3rem, 3.6vw, 2rem); font-style: italic }
.rosettes { font-size: 1.8rem; line-height: 1 }

.notices { margin: 0; padding: 0; list-style: none }
.notices:not(:has(li:nth-child(5))) { --portrait-size: 4.2rem; font-size: 1.25rem }
.notices:not(:has(li:nth-child(5))) li { align-items: center; gap: 0.9rem; margin-bottom: 1.2rem }
.notices:has(li:nth-child(8)) { columns: 2; column-gap: 1.25rem; font-size: 0.86rem }
.notices li { display: flex; align-items: start; gap: 0.6rem; margin: 0 0 0.7rem; line-height: 1.25; break-inside: avoid }
.notices .in-ring { --portrait-ground: #e8b84a }

footer {
  position: sticky;
  bottom: 0;
  display: flex;
  flex-wrap: wrap;
  gap: 0.5rem;
  margin: 0;
  padding: 0.7rem 1.75rem;
  border-top: 1px solid;
  background: var(--newsprint);
}

footer button { border: 1px solid var(--ink); color: var(--ink); background: none }
footer button:hover { background: rgb(0 0 0 / 0.08) }
footer .copy { min-width: 9rem; margin-right: auto }
footer .onward { color: var(--newsprint); background: var(--ink) }
footer .onward:hover { background: #8c1f45 }

@media (max-width: 44rem) {
  article { grid-template-columns: minmax(0, 1fr); padding: 0.75rem 1rem }
  .society { margin-top: 0.6rem; padding: 0.8rem 0 0; border-top: 1px solid; border-left: 0 }
  .notices:not(:has(li:nth-child(5))) { --portrait-size: 3rem; font-size: inherit }
  .notices:has(li:nth-child(8)) { columns: 1; font-size: inherit }
  footer { display: grid; grid-template-columns: 1fr 1fr; padding: 0.6rem 1rem }
  footer button { padding-inline: 0.4rem; font-size: 0.85rem; white-space: normal; line-height: 1.1 }
  footer .copy { min-width: 0; margin: 0 }
  footer button:last-child:nth-child(odd) { grid-column: span 2 }
}
