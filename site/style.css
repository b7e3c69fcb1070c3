@import "stet/look";

/* Signwriter's red, on the warm grey of a primed board. */
@palette { color: #b8261a; gray: warm }

:root {
  --font-size: 15px;
  --font-sign: "Arial Rounded MT Bold", Arial, "Liberation Sans", Roboto, sans-serif;
  --font-heading: Rockwell, "Roboto Slab", Georgia, "DejaVu Serif", serif;
}

.brand { font-family: var(--font-heading) }
.account-links { --gap: 0.25rem; flex-wrap: nowrap }
.account-links a { text-decoration: none }
form:has(.halves), main .alert { max-width: none }
label [role=combobox] { width: 100% }
.lettering { font-family: var(--font-sign); font-weight: 700; letter-spacing: 0.04em }

.halves, .sign-wall { display: grid; gap: 1.5rem }
.halves { grid-template-columns: repeat(auto-fit, minmax(clamp(40%, 22rem, 100%), 1fr)); align-items: start; column-gap: 2rem }
.halves > .preview { position: sticky; top: 4.5rem }
.sign-wall { grid-template-columns: repeat(auto-fill, minmax(min(18rem, 100%), 1fr)); padding: 0; list-style: none }

.sign-in { width: 100%; max-width: 24rem; margin-inline: auto }
.signed-out { visibility: hidden }
.sign-in-again { width: 26rem; border: 0; background: none; box-shadow: none }
.sign-in-again[open] { display: grid; gap: 1rem }
.sign-in-again > .row { order: -1 }
.sign-in-again::backdrop { background: var(--background) }
fieldset[name=code] { display: contents }

.card.next-step { padding-block: 0.8rem; background: color-mix(in srgb, #f9c823 12%, var(--card)) }
.next-step p { flex: 1 1 20rem; max-width: none; margin: 0; font-weight: 500 }

/* A tablet's header has no room for a painter's links with their icons. */
@media (48rem < width < 62rem) { .shell > header nav svg { display: none } }

@media print { .next-step :is(button, .button) { display: none } }
