.rating, .rating span { display: inline-flex; gap: 0.15em }
.rating span { opacity: 0.35 }
.rating .earned { opacity: 1; color: #e83a80 }
.rating .earned :global(svg) { fill: currentColor }

.rosette { display: inline-flex; font-size: 1.2em; opacity: 0.35 }
.rosette.awarded { opacity: 1; color: var(--rosette-color, var(--gold)) }
.rosette.awarded :global(svg) { fill: currentColor }
