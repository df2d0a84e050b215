.interval { width: min(23rem, 100vw - 2rem); border: 1px solid var(--gold); text-align: center; background: #2d1430 }
h2 { margin: 0; font-size: 1.5rem; font-style: italic; color: var(--gold) }
p { margin: 0.6rem 0 1rem; color: var(--faded) }
button { width: 100%; margin: 0.5rem 0 0 }
button:not(.primary, :hover) { background: rgb(255 255 255 / 0.1) }
.keys { display: flex; justify-content: center; align-items: center; gap: 0.5rem; margin: 1rem 0 0 }
