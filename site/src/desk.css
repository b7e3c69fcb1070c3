.lanes { display: grid; grid-template-columns: repeat(auto-fit, minmax(min(15rem, 100%), 1fr)); gap: 1rem }

.lane {
  display: grid;
  align-content: start;
  gap: 0.6rem;
  padding: 0.75rem;
  border-top: 6px solid var(--stripe);
  border-radius: var(--radius);
  background: color-mix(in srgb, var(--stripe) 8%, var(--background));
}

.lane-requested { --stripe: #e9b200 }
.lane-quoted { --stripe: #c8372a }
.lane-approved { --stripe: #15804a }
.lane-painting { --stripe: #2a62c4 }

h2 { margin: 0; font-size: 1rem }
.tally { margin: -0.5rem 0 0; font-size: 0.85rem }

.ticket { display: grid; gap: 0.3rem; padding: 0.75rem; color: inherit; text-decoration: none; overflow-wrap: anywhere }
.ticket:hover { border-color: var(--stripe) }
.ticket > span { font-size: 0.85rem }
.ticket b { color: var(--foreground) }

@media (min-width: 66rem) { .lane { min-height: 22rem } }
