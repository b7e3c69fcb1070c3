/* The boards in a row share a height, and so do their captions. */
.sign-card, .sign-card a { display: grid; grid-row: span 2; grid-template-rows: subgrid; gap: 0.6rem }
.sign-card a { color: inherit; text-decoration: none; overflow-wrap: anywhere }
.sign-card a:hover strong { color: var(--primary-text); text-decoration: underline }
.sign-card small { display: block; color: var(--muted-foreground) }
