.wishes { display: grid; gap: 0.25rem; margin: 0; padding: 0; list-style: none }

li {
  display: grid;
  grid-template-columns: auto minmax(0, 1fr) auto;
  align-items: center;
  gap: 0.25rem;
  margin: 0;
  padding: 0.15rem 0.25rem;
  border-radius: 0.6rem;
  font-size: 0.78rem;
  line-height: 1.15;
  text-align: center;
  background: rgb(255 255 255 / 0.07);
}

p { margin: 0 }
small { display: flex; justify-content: center; align-items: center; gap: 0.25em; font-size: 0.7rem; line-height: 1.15; font-style: italic; color: var(--faded) }
.granted { background: rgb(110 231 170 / 0.16) }
.granted small { font-weight: 700; color: var(--mint) }

.wearer { display: flex; align-items: end }
.wish-badge { width: 1.6rem; height: 1.6rem }
path { stroke-width: 2; stroke-linejoin: round }
text { font: 700 22px Arial, "Liberation Sans", sans-serif; text-anchor: middle }

.on-card li { --portrait-size: clamp(2.3rem, 6.5dvh, 3.2rem); padding: 0.3rem; font-size: clamp(0.8rem, 4vw, 1.05rem) }
.on-card .wish-badge { margin-left: -0.6rem }

/* On a phone that's on its side, one column would run off the card. */
@media (max-height: 30rem) and (min-width: 35rem) {
  .on-card:has(li:nth-child(4)) { grid-template-columns: 1fr 1fr }
  .on-card li { font-size: 0.8rem }
}
