@import "stet/look";

@palette { color: #ff5d9e }

:root {
  color-scheme: dark;
  --night: #1c0d20;
  --gold: #f2c14e;
  --rose: #ff5d9e;
  --cream: #fff6e6;
  --faded: #cdb3c6;
  --font-sans: "Iowan Old Style", "Palatino Linotype", Palatino, Georgia, "Liberation Serif", serif;
  --font-heading: var(--font-sans);
  --font-size: 17px;
}

body { margin: 0; background: var(--night) }

.game {
  display: grid;
  height: 100dvh;
  color: var(--cream);
  background: radial-gradient(ellipse at 45% 50%, #41193f, var(--night) 75%);
}

.stage { position: relative; min-height: 0 }
#ballroom { position: absolute; width: 100%; height: 100% }
