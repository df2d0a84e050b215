.greeting {
  width: min(30rem, 100vw - 1rem);
  max-width: none;
  max-height: calc(100dvh - 1rem);
  padding: 0.9rem 0.75rem 0;
  border: 4px double var(--gold);
  text-align: center;
  background: #2d1430;
}

header { display: block; margin: 0 0 0.6rem }
small { font-size: 0.68rem; letter-spacing: 0.12em; text-transform: uppercase; color: var(--faded) }
h2 { margin: 0; font-size: clamp(1.15rem, 5.4vw, 1.6rem); font-style: italic; color: var(--gold) }
.hint { margin: 0.6rem 0 0; font-size: 0.85rem; font-style: italic; line-height: 1.25; color: var(--faded) }

/* In a short window the wishes scroll, and the way out stays in view. */
footer { position: sticky; bottom: 0; margin: 0; padding: 0.6rem 0 0.75rem; background: inherit }
button { width: 100%; height: 2.8rem; border-radius: 2rem; font-size: 1.15rem; font-style: italic; font-weight: 700 }

@media (max-height: 30rem) {
  .greeting { width: min(44rem, 100vw - 1rem); padding-top: 0.4rem }
}
