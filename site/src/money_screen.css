.parts { display: grid; font-variant-numeric: tabular-nums }
.sum { font-weight: 600 }
small { font: 0.85rem/1.5 var(--font-sans); letter-spacing: normal }
.takings :global(label) { max-width: 12rem }
dd { font-size: clamp(1.2rem, 5vw, 1.8rem) }
