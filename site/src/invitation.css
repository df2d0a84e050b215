.invitation {
  grid-area: side;
  display: grid;
  align-content: safe center;
  gap: 0.9rem;
  padding: 1.25rem 2rem 1.25rem 0.75rem;
  overflow-y: auto;
}

h1 { margin: 0; font-size: 3.7rem; font-style: italic; line-height: 1; color: var(--gold) }
h1 small { display: block; font-size: 1.9rem; font-weight: 400; color: var(--cream) }
.pitch { margin: 0; font-size: 1.1rem; font-style: italic; line-height: 1.3; color: var(--faded) }

ol { display: grid; gap: 0.45rem; margin: 0; padding-left: 1.3rem; line-height: 1.3 }
li { margin: 0 }
.rose { color: #ffa3c8 }
.blue { color: var(--blue) }
.gold { color: var(--gold) }
.mint { color: var(--mint) }

.begin { height: 3rem; margin: 0.3rem 0; border-radius: 2rem; font-size: 1.2rem; font-style: italic; font-weight: 700 }

nav { display: grid }
h2 { margin: 0.3rem 0; font-size: 0.7rem; letter-spacing: 0.12em; text-transform: uppercase; color: var(--faded) }
h2.complete { font-size: 0.9rem; color: var(--gold) }

.ball {
  display: flex;
  align-items: center;
  gap: 0.5rem;
  padding: 0.45rem 0.4rem;
  border-top: 1px solid rgb(242 193 78 / 0.2);
  border-radius: 0;
}

.ball:hover { background: rgb(255 255 255 / 0.08) }
.ball > span:first-child { flex: 1; text-align: left }
.ball small { color: var(--faded) }

@media (max-aspect-ratio: 1 / 1), (max-height: 30rem) {
  .invitation { align-content: start; justify-self: center; gap: 0.7rem; max-width: 32rem; padding: 0.5rem 1.25rem 1.5rem }
  h1 { font-size: 2.7rem }
  h1 small { font-size: 1.4rem }
  .pitch, ol { font-size: 0.95rem }
}
