.next-step { padding-block: 0.8rem; background: color-mix(in srgb, #f9c823 12%, var(--card)) }
.next-step p { flex: 1 1 20rem; margin: 0; font-weight: 500 }

@media print { .next-step :is(button, .button) { display: none } }
