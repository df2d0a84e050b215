.rating, .rating span { display: inline-flex; gap: 0.15em }
.rating span { opacity: 0.35 }
.rating .earned { opacity: 1; color: #e83a80 }
.rating .earned :global(svg) { fill: currentColor }
