@import "stet/look";

/* Signwriter's red, on the warm grey of a primed board. */
@palette { color: #b8261a; gray: warm }

:root {
  --font-sign: "Arial Rounded MT Bold", Arial, "Liberation Sans", Roboto, sans-serif;
  --font-heading: Rockwell, "Roboto Slab", Georgia, "DejaVu Serif", serif;
}

.brand { font-family: var(--font-heading) }
.account-links { --gap: 0.25rem; flex-wrap: nowrap }
.account-links a { text-decoration: none }
.short-form { max-width: 30rem }

.sign-in { width: 100%; max-width: 24rem; margin-inline: auto }
.signed-out { visibility: hidden }
.sign-in-again { width: 26rem; border: 0; background: none; box-shadow: none }
.sign-in-again[open] { display: grid; gap: 1rem }
.sign-in-again > .row { order: -1 }
.sign-in-again::backdrop { background: var(--background) }
fieldset[name=code] { display: contents }
