@import "stet/look";

@palette { color: #ff5d9e }

:root {
  color-scheme: dark;
  --night: #1c0d20;
  --gold: #f2c14e;
  --rose: #ff5d9e;
  --cream: #fff6e6;
  --blue: #b5d2ff;
  --mint: #8ff0bc;
  --faded: #cdb3c6;
  --font-sans: "Iowan Old Style", "Palatino Linotype", Palatino, Georgia, "Liberation Serif", serif;
  --font-heading: var(--font-sans);
  --font-size: 17px;
}

body { margin: 0; background: var(--night) }

.game {
  display: grid;
  grid-template:
    "header header" auto
    "stage side" minmax(0, 1fr)
    "controls side" auto / minmax(0, 1fr) 17.5rem;
  height: 100dvh;
  color: var(--cream);
  background: radial-gradient(ellipse at 42% 50%, #41193f, var(--night) 75%);
}

.game.inviting { grid-template: "stage side" minmax(0, 1fr) / minmax(0, 1fr) 24rem; height: 100dvh }

.game > header {
  grid-area: header;
  display: flex;
  align-items: center;
  gap: 1.5rem;
  padding: 0.5rem 1.25rem;
  border-bottom: 1px solid rgb(242 193 78 / 0.25);
}

.game > header h1 { flex: 1; margin: 0; font-size: 1.5rem; font-style: italic; color: var(--gold) }

.stage { grid-area: stage; position: relative; touch-action: manipulation; user-select: none }
#ballroom { position: absolute; width: 100%; height: 100% }

.tools { display: flex }
kbd { color: var(--cream); border-color: var(--faded) }

@media (max-aspect-ratio: 1 / 1) {
  .game.inviting { grid-template: "stage" min(78vw, 50dvh) "side" 1fr / minmax(0, 1fr); height: auto }
}

/* A tall window has the dance card underneath, and so does one that's too narrow to have it beside the controls. */
@media (max-aspect-ratio: 1 / 1), (max-width: 57rem) and (height > 30rem) {
  .game {
    grid-template: "header" auto "stage" min(118vw, 100dvh - 13rem) "controls" auto "side" 1fr / minmax(0, 1fr);
    height: auto;
    min-height: 100dvh;
  }

  .game > header { flex-wrap: wrap; gap: 0 0.5rem; padding: 0.3rem 0.75rem }
  .game > header h1 { font-size: 1.25rem }
}

/* A phone on its side has no room for the dance card. */
@media (max-height: 30rem) and (min-aspect-ratio: 1001 / 1000) {
  .game { grid-template: "header header" auto "stage controls" minmax(0, 1fr) / minmax(0, 1fr) 13rem }
  .game.inviting { grid-template-columns: minmax(0, 1fr) 22rem }
  .game > header { flex-wrap: wrap; gap: 0 0.75rem; padding-block: 0.1rem }
  .game > header h1 { font-size: 1.1rem }
}
